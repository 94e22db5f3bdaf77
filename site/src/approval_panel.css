.approval { display: flex; flex-wrap: wrap; align-items: center; gap: .75rem 1.5rem; padding: .9rem 1.1rem; border-radius: var(--radius); background: var(--secondary); margin-bottom: 1.75rem }
button:not(.primary) { background: var(--card); box-shadow: 0 0 0 1px var(--input) }
.waiting { background: var(--warning-soft) }
.advice { flex: 1 1 20rem; min-width: 0 }
p { margin: 0; white-space: pre-line; overflow-wrap: anywhere }
.obstacles { margin: .4rem 0 0; padding-inline-start: 1.1rem; color: var(--warning) }
