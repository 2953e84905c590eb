.report { display: grid; gap: 0.6rem; margin-top: 0.75rem; padding: 0.9rem 1rem }
form { max-width: none }
.report p { margin: 0 }
.answer { padding-inline-start: 0.75rem; border-inline-start: 3px solid var(--primary) }
.reply { display: flex; margin: 0; flex-flow: row wrap; align-items: start; gap: 0.5rem }
.reply > div { flex: 1 1 12rem }
.reply input { width: 100% }
