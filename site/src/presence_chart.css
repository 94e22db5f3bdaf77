.chart { display: grid; overflow-x: auto; font-size: .8125rem; print-color-adjust: exact }
.route { display: flex; align-items: center }
.name { position: sticky; inset-inline-start: 0; z-index: 2; flex: none; width: 8.5rem; overflow: hidden; text-overflow: ellipsis; white-space: nowrap; background: var(--background); height: 1.6rem; line-height: 1.6rem }
.cell { position: relative; display: grid; flex: 1; place-items: center; width: 2.6rem; min-width: 2.6rem; height: 1.6rem }
.time { color: var(--muted-foreground); font-size: .75rem; font-variant-numeric: tabular-nums }
.at-motion { color: var(--foreground); font-weight: 600 }

.before::before, .after::after { content: ""; position: absolute; top: calc(50% - 2px); width: 50%; height: 4px; background: color-mix(in oklab, var(--primary-text) 45%, var(--background)) }
.before::before { inset-inline-start: 0 }
.after::after { inset-inline-end: 0 }

.stop { position: relative; z-index: 1; box-sizing: border-box; width: 13px; height: 13px; border-radius: 50%; print-color-adjust: exact }
.stop-voter { background: var(--primary-text) }
.stop-aside { border: 3px solid var(--warning-mark); background: var(--background) }
.stop-away { width: 5px; height: 5px; background: var(--input) }
.legend { margin-bottom: 1rem; font-size: .8125rem }

@media (width < 36rem) {
  .name { width: 5.5rem }
}

@media print {
  .cell { width: auto; min-width: 0 }
}
