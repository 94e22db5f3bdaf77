.decision { display: grid; grid-template-columns: minmax(0, 1fr); gap: 2.5rem; align-items: start }
.changes { margin-top: 1rem }

@media (width >= 52rem) {
  .decision { grid-template-columns: minmax(0, 1fr) 18rem }
}

/* The decisions are drawn as stops along a footpath. */
.lineage { margin: 0; padding: 0; list-style: none }
li { position: relative; display: grid; justify-items: start; gap: .2rem; padding: 0 0 1.25rem 1.6rem }
li::before { content: ""; position: absolute; inset: .35rem auto auto 0; width: 12px; height: 12px; box-sizing: border-box; border: 2px solid var(--primary-text); border-radius: 50% }
li:not(:last-child)::after { content: ""; position: absolute; inset: 1.35rem auto -.1rem 5px; border-left: 2px dashed var(--input) }
.current::before { background: var(--primary-text) }
