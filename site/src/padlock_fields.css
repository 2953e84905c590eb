li { display: grid; gap: 0.4rem; padding: 0.6rem 0.75rem 0.75rem }
.heading { display: flex; align-items: center; gap: 0.6rem }
.pair {
  display: grid;
  grid-template-columns: minmax(0, 1fr) 3.75rem minmax(0, 1fr);
  align-items: center;
  gap: 0.3rem;
}
.pair > span { font-size: 0.8rem; text-align: center }
.pair > :is(select, input) { width: 100% }
