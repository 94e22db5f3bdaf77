.listing { --gap: .4rem; padding-block: 1.35rem; break-inside: avoid }
.listing + .listing { border-top: 1px solid var(--border) }
.listing .facts, .listing .standing { font-size: .875rem }
.standing { margin-block: 0; display: flex; flex-wrap: wrap; align-items: center; gap: .25rem .75rem }
h3 { font-size: 1.25rem; overflow-wrap: anywhere }
h3 a:not(:hover) { text-decoration: none }
.withheld { max-width: 46rem; margin: 0; padding: .6rem 1.25rem; border: 1px solid var(--border); border-radius: var(--radius) }
