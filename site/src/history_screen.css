.history { display: grid; gap: 0.75rem; padding: 0; list-style: none }
.history > li { display: grid; gap: 1rem }
.stack { --gap: 0.5rem; align-content: start; overflow-wrap: anywhere }
.badge { flex: 0 1 auto; max-width: 100%; height: auto; white-space: normal }
.row:empty { display: none }

@media (min-width: 50rem) {
  .history > li { grid-template-columns: minmax(0, 1fr) minmax(0, 1.2fr) }
}
