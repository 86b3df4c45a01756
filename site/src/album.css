.album { grid-area: album }

p {
  margin: 0;
  padding: 0.8rem;
  border: 1px dashed rgb(251 244 228 / 0.3);
  border-radius: 10px;
  color: var(--sage);
  font: italic 0.95rem / 1.3 var(--font-heading);
}

ol {
  display: grid;
  grid-template-columns: repeat(auto-fill, minmax(3.4rem, 1fr));
  gap: 0.4rem;
  margin: 0;
  padding: 0;
  list-style: none;
}

li {
  display: grid;
  margin: 0;
  padding: 0.2rem;
  color: var(--ink);
  background: var(--cream);
  box-shadow: 0 2px 6px rgb(0 0 0 / 0.4);
  font-size: 0.7rem;
  line-height: 1.15;
  text-align: center;
  rotate: -1.5deg;
}

li:nth-child(even) { rotate: 1.5deg }
canvas { width: 100%; height: auto }

/* Beside the cake, a long album scrolls, so that it can't push the cake off the screen. */
@media (min-width: 1100px) {
  ol {
    max-height: max(100dvh - 28rem, 6rem);
    margin: -0.2rem;
    padding: 0.2rem;
    overflow-y: auto;
    scrollbar-color: var(--sage) transparent;
    scrollbar-width: thin;
  }
}
