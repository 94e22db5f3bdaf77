.votes { display: flex; flex-wrap: wrap; align-items: center; gap: .25rem .75rem; font-size: .875rem; font-weight: 500 }
.bar { display: flex; gap: 2px; width: 6rem; height: .5rem; border-radius: 1rem; overflow: hidden; print-color-adjust: exact }
.in-favour { background: var(--success-mark) }
.against { background: var(--destructive) }
.abstaining { background: var(--input) }
