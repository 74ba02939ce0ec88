.obstacle { display: flex; flex: 1; align-items: center; gap: 0.75rem; min-width: 0; padding-block: 0.25rem }
.words { display: grid; flex: 1; min-width: 0; overflow-wrap: anywhere }
.words b { font-weight: 600 }
.retired :global(.symbol) { filter: grayscale(1) }

@media (width < 40rem) {
  .obstacle { gap: 0.25rem }
  .words { margin-inline-start: 0.35rem }
}
