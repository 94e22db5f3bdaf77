.listing { --gap: .4rem; padding-block: 1.35rem; break-inside: avoid }
.listing + .listing { border-top: 1px solid var(--border) }
.listing .facts { font-size: .875rem }
h3 { font-size: 1.25rem; overflow-wrap: anywhere }
h3 a:not(:hover) { text-decoration: none }
.withheld { max-width: 46rem; padding: .6rem .9rem; border: 1px solid var(--border); border-radius: var(--radius) }
