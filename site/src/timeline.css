.proceedings { display: grid; gap: 1rem; margin: 0; padding: 0; list-style: none }
li { display: grid; grid-template-columns: 2.7rem minmax(0, 1fr); gap: .75rem; align-items: baseline; break-inside: avoid }
time { color: var(--muted-foreground); font-variant-numeric: tabular-nums; font-size: .875rem }
.movement { margin: 0; color: var(--muted-foreground) }
.movement :global(svg) { display: inline; margin-inline-end: .45rem; vertical-align: -.15em }

@media (width < 36rem) {
  li { grid-template-columns: minmax(0, 1fr); gap: .2rem }
}
