.tally { display: grid; grid-template-columns: repeat(3, minmax(0, 1fr)) auto; gap: .75rem; align-items: end }
.vote-time { display: grid; grid-template-columns: 1fr; grid-auto-flow: column; gap: .5rem; align-items: end }
.multi-select .field-error { flex-basis: 100%; padding-inline: .5rem }
.vote-check { padding: .7rem .9rem; border-radius: var(--radius); background: var(--secondary) }
.vote-check p { margin: 0 }

@media (width < 36rem) {
  .tally { grid-template-columns: repeat(3, minmax(0, 1fr)) }
  .tally > button { grid-column: 1 / -1 }
}
