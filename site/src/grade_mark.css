.grade-mark {
  display: inline-grid;
  place-items: center;
  flex: none;
  align-self: center;
  width: 1.9em;
  height: 1.9em;
  border-radius: 50%;
  background: var(--grade);
  box-shadow: inset 0 0 0 0.12em var(--grade), inset 0 0 0 0.18em #fff6;
  color: var(--on-grade);
  font: 700 0.95em/1 var(--font-sans);
}

.grade-guide { display: flex; flex-wrap: wrap; gap: 0.5rem 1.5rem; padding: 0; list-style: none }
.grade-guide li { display: flex; align-items: center; gap: 0.5rem; margin: 0 }

/* These are large enough for a thumb, out in the yard. */
.grade-picker { display: inline-flex; gap: 0.375rem }
.grade-picker button { width: 2.5rem; height: 2.5rem; padding: 0; border: 1px solid var(--input); border-radius: 50%; background: none; font-weight: 700 }
.grade-picker button[aria-pressed=true] { border-color: transparent; background: var(--grade); color: var(--on-grade); box-shadow: 0 0 0 2px var(--foreground) }
