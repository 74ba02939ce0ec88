.welcome {
  display: grid;
  grid-template-columns: repeat(auto-fit, minmax(min(20rem, 100%), 1fr));
  align-content: center;
  align-items: center;
  gap: 2rem 3rem;
  max-width: 62rem;
  min-height: 92dvh;
  margin-inline: auto;
  padding: 2rem 1.25rem;
}

.pitch { display: grid; gap: 1rem }
.pitch > * { margin: 0 }
.pitch h1 { font-size: clamp(2rem, 5vw, 3.1rem); line-height: 1.05 }
.pitch p { color: var(--muted-foreground); font-size: 1.1rem }
.pitch h1 + p { color: var(--foreground) }
.symbol { background: var(--primary); color: var(--primary-foreground) }
