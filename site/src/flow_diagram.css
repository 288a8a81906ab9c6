svg { width: 100%; height: auto; max-height: 22rem; font-size: 12px; fill: var(--muted-foreground) }

.ribbon { fill: var(--shift); opacity: 0.5 }
.ribbon:hover { opacity: 0.85 }

g { fill: var(--grade) }
g text { fill: var(--on-grade); font-weight: 700; text-anchor: middle; dominant-baseline: central }
.unused { opacity: 0.4 }
