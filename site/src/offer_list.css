.finding { display: grid; grid-template-columns: auto 1fr; gap: 0.25rem 1rem }
.finding h2 { margin: 0; font-size: 1.375rem }
.finding p { grid-column: 2 }
.finding strong { color: #ffd48f; white-space: nowrap }
.finding :global(svg) { grid-row: span 2; align-self: center; width: 2.25rem; height: 2.25rem; color: #ffd48f }

.no-estimate { --gap: 0.25rem; border-style: dashed; background: none }
