.editor {
  display: grid;
  grid-template-columns: minmax(0, 1fr);
  align-items: start;
  gap: 1.25rem;
  max-width: none;
}
.preview { display: grid; grid-template-columns: minmax(0, 1fr); gap: 0.75rem }
.preview > :global(.summary) { margin: 0 }
.tools { --gap: 0.4rem }
.padlocks { display: grid; gap: 0.5rem; margin: 0; padding: 0; list-style: none }

.newer { --gap: 0.6rem; border: 2px solid var(--warning) }

/* While a save is on its way, the newer arrangement may be the agent's own. */
.editor[aria-busy=true] .newer { display: none }

@media (min-width: 60rem) {
  .editor { grid-template-columns: minmax(0, 1fr) 25rem }
  .preview { position: sticky; top: 4.5rem }
  .editor > :global(.form-error) { grid-column: 2 }
}
