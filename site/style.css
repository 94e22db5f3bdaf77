@import "stet/look";

/* The green of woodland on a survey map, over warm paper. */
@palette { color: #25604a; gray: warm }

:root {
  --font-serif: Charter, "Iowan Old Style", "Bitstream Charter", Georgia, "Noto Serif", serif;
  --font-heading: var(--font-serif);
  --font-size: 15px;
  --radius: 6px;
}

/* A line of small details, each of which may have an icon. */
.facts { margin-block: 0; display: flex; flex-wrap: wrap; align-items: center; gap: .25rem 1.1rem; color: var(--muted-foreground) }
.facts > span { display: inline-flex; align-items: center; gap: .35rem }
.two-lines { display: grid; padding-block: .35rem }

.wording { margin: 0; max-width: 46rem; font: 1.075rem/1.55 var(--font-serif); white-space: pre-line; overflow-wrap: anywhere }
.particulars { display: grid; grid-template-columns: 6rem minmax(0, 1fr); gap: .2rem .75rem; margin: 0; font-size: .875rem }
.particulars dt { color: var(--muted-foreground); font-weight: normal }
.particulars dd { margin: 0 }
h2, h3 { font-family: var(--font-heading); overflow-wrap: anywhere }
h2 { font-size: 1.3rem }
h3 { font-size: 1.15rem }
hgroup > .facts, hgroup > .standing { margin-top: .5rem }
.motion { --gap: .65rem }
.history { --gap: .25rem }
.note { --gap: .2rem }
.withdrawal { white-space: pre-line; overflow-wrap: anywhere }

/* Closed business has a hatched edge, as restricted ground does on a map. */
.closed { background: repeating-linear-gradient(135deg, var(--input) 0 2px, transparent 2px 6px) 0 0 / 8px 100% no-repeat, var(--muted) }

.labelled { display: grid; gap: .4rem }
.labelled [role=combobox]:not(.multi-select *) { width: 100% }
.form-dialog { width: 42rem }
.form-dialog:has(.motion-fields) { width: 64rem }
.motion-fields { display: grid; grid-template-columns: repeat(auto-fit, minmax(min(100%, 26rem), 1fr)); gap: 1.25rem 2.5rem; align-items: start }
.motion-fields textarea { min-height: 7rem }
.field-row { display: grid; grid-template-columns: repeat(auto-fit, minmax(10rem, 1fr)); gap: 1rem; align-items: start }
.field-row.days { grid-template-columns: repeat(auto-fit, minmax(8.75rem, 1fr)); gap: .6rem }

/* Five links don't fit a tablet's top bar with their icons. */
@media (48rem < width < 66rem) {
  .shell > header nav svg, .shell > header .wide-only { display: none }
  .shell > header nav a { padding-inline: .45rem }
}

.sign-in { width: 100%; max-width: 24rem; margin-inline: auto }
.signed-out, .signed-out dialog { visibility: hidden }
.sign-in-again { width: 26rem; border: 0; background: none; box-shadow: none }
.sign-in-again[open] { display: grid; gap: 1rem }
.sign-in-again > .row { order: -1 }
.sign-in-again::backdrop { background: var(--background) }

@media print {
  .screen-only { display: none !important }
}
