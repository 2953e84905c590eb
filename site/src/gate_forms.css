.name-and-milepost { display: grid; grid-template-columns: 1fr 8rem; gap: 1rem }
.landowner { display: grid; gap: 0.35rem }
.landowner :global(input) { width: 100% }
.company { display: grid }
.company small { padding-inline-start: 1.6rem }
