.buyers { display: grid; grid-template-columns: repeat(auto-fill, minmax(min(19rem, 100%), 1fr)); gap: 1rem; padding: 0; list-style: none }
.buyers > li { position: relative; margin: 0; align-content: start }
.buyers > li:hover { border-color: var(--primary) }

/* The buyer's name is a link that covers their whole card. */
h2 a { color: inherit; text-decoration: none }
h2 a::after { content: ""; position: absolute; inset: 0 }
