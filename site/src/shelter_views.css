.scope { display: flex; align-items: center; gap: 0.75rem; max-width: 24rem; white-space: nowrap }
.scope select { flex: 1; min-width: 0 }
.scope-title { display: block; color: var(--primary-text); font-size: 0.85rem; font-weight: 600; overflow-wrap: anywhere }
