.record { display: grid; gap: 0.5rem }
.headline strong { font: 600 2rem/1 var(--font-heading) }

.bar { display: flex; gap: 2px; height: 0.75rem; border-radius: 1rem; overflow: hidden }
.bar span { background: var(--shift) }

.legend { display: flex; flex-wrap: wrap; gap: 0 1rem; color: var(--muted-foreground) }
.legend small::before { content: "● " / ""; color: var(--shift) }

/* The table's usual padding leaves a phone no room for six columns. Any spare width still spaces them. */
.pattern :global(:is(th, td)) { padding-inline: 0.125rem }

.share small { display: block }
.share { display: inline-block; text-align: center; padding: 0.25rem; border-radius: 0.375rem; background: color-mix(in srgb, var(--shift) 25%, transparent) }
