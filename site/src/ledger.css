.ledger { grid-area: ledger; display: grid; gap: 0.5rem; font-variant-numeric: tabular-nums }

.standing { display: grid; gap: 0.5rem }
.score { display: grid }
.score strong { color: var(--gold); font: 600 2.75rem / 1.05 var(--font-heading) }

dl { display: grid; gap: 0.2rem; margin: 0 }
dl div { display: flex; align-items: baseline; justify-content: space-between; gap: 1rem }
dt, .score span { color: var(--sage); font-weight: 400 }
dd { margin: 0 }
.total { padding-top: 0.25rem; border-top: 1px solid rgb(251 244 228 / 0.3) }
.best { margin: 0; color: var(--gold) }

.year { margin: 0.4rem 0 -0.3rem; font-size: 0.85rem; font-weight: 600; letter-spacing: 0.14em; text-transform: uppercase }

/* On a phone, the year and the score share a line by the cake, and the rest is farther down. */
@media (max-width: 719px) {
  .ledger { display: contents }
  .standing { grid-area: standing; display: flex; align-items: baseline; justify-content: space-between; padding-inline: 0.3rem }
  .year { margin: 0 }
  .score { display: flex; align-items: baseline; gap: 0.4rem }
  .score strong { font-size: 1.4rem }
  dl { grid-area: ledger; margin-top: 0.6rem }
  .best { grid-area: best }
}
