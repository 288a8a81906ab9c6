/* A row's height doesn't depend on what it says, so a change to one can't move those below it. */
.queue li { display: grid; grid-template: 2.5rem 1.25rem / minmax(0, 1fr) auto; gap: 0.25rem 0.5rem; place-items: center start }
.queue .detail { grid-area: 2 / 1 / auto / -1 }
