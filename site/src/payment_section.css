/* A line never ends between "Rp" and its figure. */
.sum :is(span, strong) { white-space: nowrap }
