.tile {
  display: flex;
  align-items: center;
  gap: 0.75rem;
  padding: 0.7rem 0.85rem;
  border: 1px solid var(--border);
  border-radius: calc(var(--radius) * 1.5);
  background: var(--card);
  cursor: pointer;
}
.tile:hover { border-color: var(--primary) }
.tile:has(:global(:checked)) {
  border-color: var(--primary);
  background: color-mix(in oklab, var(--primary) 8%, var(--card));
  box-shadow: inset 0 0 0 1px var(--primary);
}
.tile:has(:global(:checked)) :global(.symbol) { background: var(--primary); color: var(--primary-foreground) }
.tile :global(input) { flex: none; align-self: center; margin: 0 }

.words { flex: 1; min-width: 0; overflow-wrap: anywhere }
.words b { margin-inline-end: 0.4rem; font-weight: 600 }
.words small { display: block; color: var(--muted-foreground); line-height: 1.3 }

.chips { display: inline-flex; flex-wrap: wrap; align-items: center; gap: 0.25rem }
.plus { color: var(--muted-foreground) }
.obstacle-chip {
  display: inline-flex;
  align-items: center;
  gap: 0.35em;
  padding: 0.15em 0.6em;
  border-radius: 1em;
  background: color-mix(in oklab, var(--primary) 10%, transparent);
  color: var(--foreground);
  font-size: 0.93em;
  font-weight: 500;
  overflow-wrap: anywhere;
}
.obstacle-chip :global(svg) { flex: none; color: var(--primary-text) }
.obstacle-chip .badge { flex: none; padding-block: 0; background: var(--card); font-size: 0.85em }
