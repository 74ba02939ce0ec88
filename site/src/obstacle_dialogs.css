.pictures { display: grid; grid-template-columns: repeat(8, 1fr); gap: 0.35rem }

.pictures label {
  position: relative;
  display: grid;
  grid-template-columns: 1fr;
  place-content: center;
  place-items: center;
  font-size: 1.2rem;
  aspect-ratio: 1;
  border: 1px solid var(--border);
  border-radius: var(--radius);
}
.pictures label:has(:checked) { background: var(--primary); color: var(--primary-foreground) }
.pictures label:has(:focus-visible) { outline: 2px solid var(--ring); outline-offset: 2px }

/* The radio button covers its picture, unseen, so it still takes the clicks and the keys. */
.pictures input { position: absolute; inset: 0; width: 100%; height: 100%; margin: 0; opacity: 0 }
