@import "stet/look";

/* The build works out the page's colors from this one. */
@palette { color: #3f4fa8; gray: warm }

:root { --font-size: 15px; --radius: 8px }

.sign-in { width: 100%; max-width: 24rem; margin-inline: auto }
.signed-out { visibility: hidden }
.sign-in-again { width: 26rem; border: 0; background: none; box-shadow: none }
.sign-in-again[open] { display: grid; gap: 1rem }
.sign-in-again > .row { order: -1 }
.sign-in-again::backdrop { background: var(--background) }
fieldset[name=code] { display: contents }

.symbol {
  display: inline-grid;
  flex: none;
  place-items: center;
  width: 2.5rem;
  height: 2.5rem;
  border-radius: var(--radius);
  background: color-mix(in oklab, var(--primary) 11%, transparent);
  color: var(--primary-text);
}
.symbol svg { width: 1.35rem; height: 1.35rem }

.tiles { display: grid; grid-template-columns: repeat(auto-fill, minmax(min(17rem, 100%), 1fr)); gap: 0.6rem }

.with-aside { display: grid; grid-template-columns: minmax(0, 1fr) 23rem; align-items: start; gap: 2.5rem }

@media (width < 60rem) {
  .with-aside { grid-template-columns: minmax(0, 1fr) }
}
