.card { position: relative; align-content: start }
.card:hover { border-color: var(--primary) }

/* The buyer's name is a link that covers their whole card. */
h2 a { color: inherit; text-decoration: none }
h2 a::after { content: ""; position: absolute; inset: 0 }
