p { display: grid; margin: 0 }

.news { display: grid; gap: 0.5rem }
.news > * { margin: 0; color: inherit }

@media print {
  .row { display: none }
}
