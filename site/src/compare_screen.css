.comparison { display: grid; grid-template-columns: minmax(0, 1fr); gap: 1.5rem; align-items: start }

.picker { max-height: 11.5rem; overflow-y: auto; border-block: 1px solid var(--border) }
.picker label { display: flex; align-items: center; gap: 0.625rem; width: 100%; padding: 0.375rem 0.25rem }

@media (min-width: 56rem) {
  .comparison { grid-template-columns: 20rem minmax(0, 1fr) }
  .picker { max-height: 45vh }
}
