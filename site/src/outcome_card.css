.outcome { position: sticky; top: 4.5rem; outline: none; scroll-margin-block: 5rem; --bar-height: 1.4rem }
.outcome p { margin: 0 }
.headline { font-size: 1.25rem; font-weight: 500 }
.headline b { color: var(--primary-text); font-size: 3.25rem; letter-spacing: -0.03em; line-height: 1 }

dl { display: grid; grid-template-columns: 1fr; gap: 0.55rem }
dl > div { display: flex; justify-content: space-between; gap: 1rem }
dt { color: inherit }
dd { margin: 0 }

.running-total { display: none }

@media screen and (width < 60rem) {
  .outcome { position: static }
  .running-total {
    position: fixed;
    inset: auto auto 4.5rem 50%;
    z-index: 1;
    display: block;
    max-width: calc(100% - 2rem);
    margin: 0;
    padding: 0.55rem 1.2rem;
    border-radius: 2rem;
    background: var(--primary);
    box-shadow: 0 4px 16px rgb(0 0 0 / 25%);
    color: var(--primary-foreground);
    font-weight: 600;
    text-align: center;
    white-space: nowrap;
    pointer-events: none;
    translate: -50%;
  }

  /* A long name is cut short, so that it doesn't hide the boxes. */
  .running-total :global(.scope-title) { overflow: hidden; color: inherit; font-weight: 500; text-overflow: ellipsis }
}
