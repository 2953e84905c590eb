.own-gates {
  display: grid;
  grid-template-columns: repeat(auto-fill, minmax(min(26rem, 100%), 1fr));
  gap: 1rem;
  padding: 0;
  list-style: none;
}
li { position: relative; display: grid; grid-template-rows: auto auto 1fr; gap: 0.6rem; margin: 0 }
li:hover { border-color: var(--primary) }

/* The name's link covers the whole card. */
h2 a { color: inherit; text-decoration: none }
h2 a::after { content: ""; position: absolute; inset: 0; z-index: 1 }

/* A finger has to reach a long chain to scroll it, so the picture is a link above that one. */
.own-gates { isolation: isolate }
.picture { display: grid; min-width: 0; z-index: 2; text-decoration: none }
