.stops { display: grid; gap: 0.6rem; padding: 0; list-style: none }
.stops > li {
  display: flex;
  flex-wrap: wrap;
  gap: 0.75rem 2rem;
  margin: 0;
  padding: 1rem 1.25rem;
  break-inside: avoid;
}
.stack { --gap: 0.45rem; flex-basis: 20rem }
h2 a { color: inherit; text-decoration: none }
h2 a:hover { text-decoration: underline }
.directions, .supplies { display: flex; gap: 0.4rem }
:is(.directions, .supplies) > :global(svg) { flex: none; margin-top: 0.2rem }

.booking { display: grid; align-content: center; gap: 0.5rem; width: 13rem }
.booking p { display: grid; margin: 0 }

@media print {
  .booking .row { display: none }
}
