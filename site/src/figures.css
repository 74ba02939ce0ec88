.bar { display: flex; gap: 2px; height: var(--bar-height, 0.85rem) }
.bar span { min-width: 3px; border-radius: 3px; transition: width 250ms }

.key { display: inline-flex; align-items: center; gap: 0.45rem }
.swatch { flex: none; width: 0.7rem; height: 0.7rem; border-radius: 3px }

@media (prefers-reduced-motion) {
  .bar span { transition: none }
}
