.columns { align-items: stretch }
.side-charts { display: grid; grid-template-rows: 1fr; gap: 2rem }

@media (width < 40rem) {
  .stats dt + dd { font-size: 1.35rem }
}
