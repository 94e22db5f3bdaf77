@media screen {
  .banner { position: relative; isolation: isolate; overflow: hidden; padding: clamp(1.5rem, 4vw, 3rem); border-radius: calc(2 * var(--radius)); background: #1c4a39; color: #f6f3e8 }
  h1 { margin: 0; color: inherit; font-size: clamp(1.7rem, 4vw, 2.5rem); line-height: 1.15 }
}
.banner p { margin: .6rem 0 0; max-width: 40rem; font-size: 1.075rem }
.banner svg { position: absolute; inset: 0 0 0 auto; z-index: -1; width: 36rem; height: 100%; overflow: visible }
.banner path { fill: none; stroke: #d9c58f; opacity: .25; vector-effect: non-scaling-stroke }

.toolbar { display: flex; flex-wrap: wrap; align-items: center; justify-content: space-between; gap: 1rem }
.as-of { padding: .6rem 1rem; border: 1px solid var(--border); border-radius: var(--radius) }
.as-of.other-day { border-color: var(--primary-text); background: var(--muted) }
.as-of p { display: grid; flex: 1 1 16rem; margin: 0 }
.as-of strong { font: 600 1.15rem var(--font-heading) }
.as-of label { display: flex; align-items: center; gap: .6rem; white-space: nowrap }
.search { flex: 0 1 22rem }
.search input { width: 100% }

.year { display: grid; grid-template-columns: 7rem minmax(0, 1fr); border-top: 1px solid var(--border) }
.year h2 { padding-top: 1.25rem; color: var(--muted-foreground); font-size: 1.4rem }

@media (width < 44rem) {
  .year { grid-template-columns: minmax(0, 1fr) }
  .banner svg { inset-inline-end: -12rem }
  .search { flex-grow: 1 }
}
