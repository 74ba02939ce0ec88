h2 { margin: 1rem 0 0 }
.best-change { display: inline-flex; flex-wrap: wrap; align-items: center; gap: 0.25rem 0.5rem }
