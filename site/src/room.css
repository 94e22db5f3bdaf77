ul { margin: 0; padding: 0; list-style: none }
li { display: flex; align-items: center; gap: .6rem }
li + li { border-top: 1px solid var(--border) }
li > .two-lines { flex: 1; min-width: 0; line-height: 1.35 }
.away > .two-lines { color: var(--muted-foreground) }
.away > .face { filter: grayscale(1); opacity: .5 }
.buttons { display: flex; gap: .15rem }
.buttons > :first-child { min-width: 5rem }
