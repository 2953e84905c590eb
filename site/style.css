@import "stet/look";

/* Pasture green, with warm grays. The build works out the page's other colors from this. */
@palette { color: #3f6b34; gray: warm }

/* The ground that a chain is drawn on. */
:root { --yard: light-dark(#f4f1e4, #23261f) }

.summary, .notice { max-width: none }
.summary { overflow-wrap: anywhere }
blockquote { padding-inline-start: 0.75rem; border-inline-start: 3px solid var(--border) }
.written { white-space: pre-line; overflow-wrap: anywhere }
.narrow > form.card { max-width: none }
.grow { flex: 1; min-width: 0 }
.account-link {
  display: flex;
  align-items: center;
  gap: 0.5rem;
  color: inherit;
  text-decoration: none;
}

.sign-in { width: 100%; max-width: 24rem; margin-inline: auto }
.signed-out { visibility: hidden }
.sign-in-again { width: 26rem; border: 0; background: none; box-shadow: none }
.sign-in-again[open] { display: grid; gap: 1rem }
.sign-in-again > .row { order: -1 }
.sign-in-again::backdrop { background: var(--background) }
