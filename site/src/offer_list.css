/* The rings in the corner are those of a log's end. */
.finding {
  display: grid;
  grid-template-columns: auto 1fr;
  gap: 0.25rem 1rem;
  padding: 1.25rem;
  border-radius: var(--radius);
  background: repeating-radial-gradient(circle at 97% 115%, #0000 0 13px, #ffffff12 14px 16px), #55290c;
  color: #fdf4e7;
}

.finding h2 { color: inherit; font-size: 1.375rem }
.finding strong { color: #ffd48f; white-space: nowrap }
.finding :global(svg) { grid-row: span 2; align-self: center; width: 2.25rem; height: 2.25rem; color: #ffd48f }
