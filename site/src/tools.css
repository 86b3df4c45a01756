/* Closer shares the tools' row, since a phone's first screen has no room for another. */
.toolbar { display: grid; grid-template-columns: 1fr auto; gap: 0.4rem }
.toolbar button { gap: 0.2rem; padding-inline: 0.25rem; font-size: 0.875rem }
.segmented { display: grid; grid-auto-flow: column; grid-auto-columns: auto; width: 100% }

.toolbar .closer { padding-inline: 0.5rem }
.closer[aria-pressed="true"] { color: var(--cream); background: var(--cloth) }

.width {
  display: grid;
  grid-template-columns: auto 1fr 3.4rem;
  gap: 0.7rem;
  align-items: center;
  min-height: 2.25rem;
}

.width span { text-align: end; font-variant-numeric: tabular-nums }

/* The advice keeps the height of its longest words, so that the button under it and the picture stay
   still as they change. */
.advice { display: grid; min-height: 2lh; margin: 0; color: var(--soft-ink); font-size: 0.875rem; line-height: 1.35 }
.advice::after { content: attr(data-longest); visibility: hidden }
.advice span, .advice::after { grid-area: 1 / 1 }

.portion { display: grid; grid-template-columns: 3fr 2fr; gap: 0.5rem }
.rehearsals-left { margin: -0.3rem 0 -0.4rem; color: var(--soft-ink); font-size: 0.8rem; text-align: end }

.turns { display: grid; grid-template-columns: 1fr 1fr; gap: 0.5rem }
.undo { min-height: 2.75rem }

.tools { min-height: var(--tools-height); align-content: space-between }
