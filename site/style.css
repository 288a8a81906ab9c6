@import "stet/look";

/* The color is that of oiled teak. */
@palette { color: #8a4b16; gray: warm }

:root { --font-size: 0.9375rem; --font-heading: "Iowan Old Style", Charter, Georgia, "Noto Serif", serif }

/* A short form whose fields and button share a line. The button lines up with the inputs, even when one has a message under it. */
.field-row { display: grid; grid-template-columns: repeat(auto-fit, minmax(8rem, 1fr)); gap: 1rem; align-items: start; max-width: none }
.field-row > button { margin-top: calc(1lh + 0.45rem) }

.card-grid { display: grid; grid-template-columns: repeat(auto-fill, minmax(min(24rem, 100%), 1fr)); gap: 1rem; padding: 0; list-style: none }
.card-grid > * { margin: 0 }

/* Otherwise a new log could bring a scroll bar, which would shift the grader's buttons. */
html:has(.queue) { overflow-y: scroll }

/* A dark panel with the rings of a log's end. */
.end-grain {
  padding: 1.25rem;
  border-radius: calc(var(--radius) * 1.5);
  background: repeating-radial-gradient(circle at 97% 115%, #0000 0 13px, #ffffff12 14px 16px), #55290c;
  color: #fdf4e7;
}

.end-grain :is(h1, h2) { color: inherit }

/* Stet's look would cut these to one line, but they're often the reason for a figure or a refusal. */
.list small { white-space: normal; overflow-wrap: anywhere }
.list small.warning { color: var(--warning) }
.list small.planned { color: var(--success); font-weight: 600 }

.card > details:last-child { border-bottom: 0; padding-bottom: 0 }
.scrolls { max-height: 45vh; overflow-y: auto; padding: 0.25rem }

/* Figures that are for an earlier load, and the place of those that haven't come yet. */
.stale { opacity: 0.5 }
.skeleton { height: 12rem }

.lobby { max-width: 28rem; margin-inline: auto; padding: 10vh 1rem 2rem }
.sign-in { width: 100%; max-width: 26rem; margin-inline: auto }
.signed-out { visibility: hidden }
.sign-in-again { width: 26rem; border: 0; background: none; box-shadow: none }
.sign-in-again[open] { display: grid; gap: 1rem }
.sign-in-again > .row { order: -1 }
.sign-in-again::backdrop { background: var(--background) }
fieldset[name=code] { display: contents }

.field-pairs { display: grid; grid-template-columns: 1fr 1fr; gap: 0.75rem; align-items: start }
.short-form { max-width: 28rem }
.wide-form { max-width: none }

@media (min-width: 56rem) {
  .stays-in-view { position: sticky; top: 4.5rem; align-self: start }
}

/* The grades run from dark heartwood to pale sapwood. */
.grade-a { --grade: #6b3410; --on-grade: #fff }
.grade-b { --grade: #a85f1c; --on-grade: #fff }
.grade-c { --grade: #dfa85c; --on-grade: #33200c }
.grade-d { --grade: #e3d3b5; --on-grade: #33200c }

/* These say which way a buyer moved a log. */
.shift-down { --shift: light-dark(#c8442c, #ea6f57) }
.shift-kept { --shift: light-dark(#4f8a5b, #6fae7c) }
.shift-up { --shift: light-dark(#3b76b8, #6da3df) }
