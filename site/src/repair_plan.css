.repair-plan { display: grid; grid-template-columns: minmax(0, 1fr); gap: 0.75rem }
.repair-plan > * { margin-block: 0 }
.bring, .steps { overflow-wrap: anywhere }
.marks { display: flex; flex-flow: row wrap; gap: 0.4rem 1.25rem; overflow-wrap: anywhere }
.button { justify-self: start }
