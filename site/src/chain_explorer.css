.explorer { display: grid; grid-template-columns: minmax(0, 1fr); gap: 0.75rem }

figure {
  margin: 0;
  overflow: hidden;
  border: 1px solid var(--border);
  border-radius: 0.75rem;
  background: var(--yard);
}
figcaption {
  margin: 0;
  padding: 0.4rem 1rem 0.7rem;
  background: var(--card);
  color: var(--foreground);
  font-size: 1em;
  overflow-wrap: anywhere;
}

.keys { display: grid; grid-template-columns: repeat(auto-fit, minmax(12.5rem, 1fr)); gap: 0.5rem }
.key {
  display: flex;
  justify-content: start;
  align-items: center;
  gap: 0.65rem;
  padding: 0.6rem 0.75rem;
  border: 1px solid var(--border);
  border-radius: 0.6rem;
  background: var(--card);
  text-align: start;
}
.key:hover { border-color: var(--primary) }
.key[aria-pressed=true] { border-color: var(--primary); box-shadow: 0 0 0 1px var(--primary) }
.key strong { display: block; font-weight: 600; overflow-wrap: anywhere }
.key small { display: flex; align-items: center; gap: 0.2rem }

/* The picture fills the frame's width, however little its scroller asks for. */
figure :global(.zoomable-fit) { width: 100% }

/* The zoom buttons go below the picture, where they can't cover the chain. */
figure :global(.zoomable-buttons) {
  position: static;
  justify-content: end;
  padding: 0.5rem 0.5rem 0;
  border-top: 1px solid var(--border);
  background: var(--card);
}

/* While it's zoomed in, a finger moves the picture and doesn't scroll it. */
figure :global(.zoomable-frame div) { touch-action: inherit }
