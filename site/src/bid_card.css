.bid { --gap: 0.625rem }
.top, .sums, .take-home { display: flex; flex-wrap: wrap; align-items: baseline; justify-content: space-between; gap: 0.25rem 1rem }
.sums { max-width: none; color: var(--muted-foreground) }
.take-home { max-width: none; padding-top: 0.5rem; border-top: 1px solid var(--border) }
.take-home strong { font-size: 1.125rem; font-variant-numeric: tabular-nums }

h3 { font-size: 1.125rem }
h3 a { color: inherit; text-decoration: none }
h3 a:hover { text-decoration: underline }
.probable { font-size: 1.375rem; font-variant-numeric: tabular-nums }

.bar { display: flex; height: 1rem }
.bar > :first-child { border-start-start-radius: 0.5rem; border-end-start-radius: 0.5rem }
.bar > :last-child { border-start-end-radius: 0.5rem; border-end-end-radius: 0.5rem }
.paid { background: linear-gradient(#bd7a35, #8a4b16) }
.lost { border: 1px solid var(--shift); background: repeating-linear-gradient(135deg, var(--shift) 0 2px, #0000 2px 6px) }
