.stay { display: grid; grid-template-columns: 1fr 1fr auto; gap: .75rem; align-items: end }
