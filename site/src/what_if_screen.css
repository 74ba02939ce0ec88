.heading { display: flex; align-items: center; justify-content: space-between; gap: 1rem }
.heading h2 { margin: 0 }
