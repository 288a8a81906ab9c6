.plan { margin-top: 1rem; scroll-margin-top: 4.5rem }
.usable label { display: flex; align-items: center; gap: 0.625rem; width: 100%; padding: 0.375rem 0 }

.outcome strong { color: #ffd48f; font-size: 1.375rem; white-space: nowrap }

.part, .at-home { --gap: 0.625rem }
.at-home { border-style: dashed; background: none }
.top { display: flex; flex-wrap: wrap; align-items: baseline; justify-content: space-between; gap: 0.25rem 1rem }
h3 { font-size: 1.125rem }
.part > a { height: auto; min-height: 2.25rem; white-space: normal; text-align: center }
