.best-changes { display: grid; grid-template-columns: repeat(auto-fit, minmax(min(20rem, 100%), 1fr)); gap: 1rem; margin-bottom: 2rem }

.best { display: grid; align-content: start; gap: 0.5rem }
.best > * { margin: 0 }
.best h2 { color: var(--muted-foreground); font-size: 0.95rem; font-weight: 500 }
.best-single { background: color-mix(in oklab, var(--alone) 7%, var(--card)) }
.best-pair { background: color-mix(in oklab, var(--together) 9%, var(--card)) }
.best button { border: 1px solid var(--border); background: var(--card) }
.score { font-size: 1.3rem }

.option { display: flex; align-items: center; justify-content: space-between; gap: 1rem }
.option .count { flex: 1 }

@media (width < 40rem) {
  .bars > li { grid-template-columns: minmax(0, 1fr) }
  .bars .count { text-align: start }
}

@media print {
  button { display: none }
}
