@import "stet/look";

/* The build works out the page's colors from this one. */
@palette { color: #3f4fa8; gray: warm }

:root { --font-size: 15px; --radius: 8px }

.sign-in { width: 100%; max-width: 24rem; margin-inline: auto }
.signed-out { visibility: hidden }
.sign-in-again { width: 26rem; border: 0; background: none; box-shadow: none }
.sign-in-again[open] { display: grid; gap: 1rem }
.sign-in-again > .row { order: -1 }
.sign-in-again::backdrop { background: var(--background) }

.symbol {
  display: inline-grid;
  flex: none;
  place-items: center;
  width: 2.5rem;
  height: 2.5rem;
  border-radius: var(--radius);
  background: color-mix(in oklab, var(--primary) 11%, transparent);
  color: var(--primary-text);
}
.symbol svg { width: 1.35rem; height: 1.35rem }

.tiles { display: grid; grid-template-columns: repeat(auto-fill, minmax(min(17rem, 100%), 1fr)); gap: 0.6rem }

.with-aside { display: grid; grid-template-columns: minmax(0, 1fr) 23rem; align-items: start; gap: 2.5rem }

@media (width < 60rem) {
  .with-aside { grid-template-columns: minmax(0, 1fr) }
}

/* Charts. figures.stet says what each tone means. */
:root {
  --alone: light-dark(#4353b0, #8f9df0);
  --together: light-dark(#d9821a, #f2ae55);
  --blocked: light-dark(#8d8981, #8a867e);
  --rest: light-dark(#e2dfd8, #3a3833);
  --plain: light-dark(#5f7f8c, #88a9b6);
}
.tone-alone { background: var(--alone) }
.tone-together { background: var(--together) }
.tone-blocked { background: var(--blocked) }
.tone-rest { background: var(--rest) }
.tone-plain { background: var(--plain) }

.chart { display: grid; align-content: start; gap: 1rem; print-color-adjust: exact }
.chart > * { margin: 0 }
.chart > header { display: flex; flex-wrap: wrap; align-items: start; justify-content: space-between; gap: 0.5rem 1.5rem }
.keys { display: flex; flex-wrap: wrap; gap: 0.25rem 1rem; color: var(--muted-foreground); font-size: 0.875rem }

/* Each row has a label, a bar and a count, and the rows share their columns. */
.bars { display: grid; grid-template-columns: fit-content(45%) minmax(0, 1fr) auto; gap: 0.65rem 1rem; padding: 0; list-style: none }
.bars > li { display: grid; grid-column: 1 / -1; grid-template-columns: subgrid; align-items: center; margin: 0 }
.count { font-variant-numeric: tabular-nums; font-weight: 500; line-height: 1.2; text-align: end; white-space: nowrap }
.count small { display: block; color: var(--muted-foreground); font-weight: 400 }

@media (width < 40rem) {
  .bars { grid-template-columns: minmax(0, 1fr) auto; row-gap: 1rem }
  .bars > li { row-gap: 0.4rem }
  .bars > li > .bar { grid-area: 2 / 1 / auto / -1 }
}

/* On a phone a table's rows are cards, and a cell that wraps needs a line of its own. */
td.wrap { flex-basis: 100%; grid-column: 1 / -1 }

/* The reports fit a tablet only if the column of shelters can be narrow. */
td.wrap:has(+ .wrap) { min-width: 6.5rem }

/* A name may be one long word, which would push the other columns out of view. On a tablet this
   would break ordinary names too, so a table that's too wide scrolls there. */
@media (width >= 60rem) {
  td.wrap, td.person { white-space: normal; overflow-wrap: anywhere }
  td.person { min-width: 10rem }
}

/* The notice of an unfinished report. */
.draft button + button { margin-inline-start: 0.5rem }

/* The list of withdrawn invitations may be long, and so may an address. */
.toast[data-kind=warning] { align-items: start; max-height: 50dvh; overflow-y: auto; overflow-wrap: anywhere }
