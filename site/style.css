@import "stet/look";

/* The green of woodland on a survey map, over warm paper. */
@palette { color: #25604a; gray: warm }

:root {
  --font-serif: Charter, "Iowan Old Style", "Bitstream Charter", Georgia, "Noto Serif", serif;
  --font-heading: var(--font-serif);
  --font-size: 15px;
  --radius: 6px;
}

/* A line of small details, each of which may have an icon. */
.facts { display: flex; flex-wrap: wrap; align-items: center; gap: .25rem 1.1rem; color: var(--muted-foreground) }
.facts > span { display: inline-flex; align-items: center; gap: .35rem }
.two-lines { display: grid; padding-block: .35rem }

.form-dialog { width: 42rem }
.field-row { display: grid; grid-template-columns: repeat(auto-fit, minmax(10rem, 1fr)); gap: 1rem; align-items: start }

.sign-in { width: 100%; max-width: 24rem; margin-inline: auto }
.signed-out, .signed-out dialog { visibility: hidden }
.sign-in-again { width: 26rem; border: 0; background: none; box-shadow: none }
.sign-in-again[open] { display: grid; gap: 1rem }
.sign-in-again > .row { order: -1 }
.sign-in-again::backdrop { background: var(--background) }

@media print {
  .screen-only { display: none !important }
}
