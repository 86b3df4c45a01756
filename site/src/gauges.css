.tolerance { display: flex; justify-content: space-between; align-items: center; gap: 0.5rem }
.tolerance label { font-weight: 400 }

.gauges { display: grid; gap: 0.3rem; margin: 0; padding: 0; list-style: none }

/* A reading changes during a drag. If it took a second line, the picture would move. */
.gauge {
  --tone: #2f7d4f;
  display: grid;
  grid-template-columns: 4.2rem 1fr max(4rem, 4.5em);
  gap: 0.5rem;
  align-items: center;
  margin: 0;
  white-space: nowrap;
}

.risk-next_year { --tone: #a86400 }
.risk-now { --tone: #c0182c }

.bar { position: relative; height: 0.55rem; border-radius: 1rem; background: #e8dcc3 }
.bar div { height: 100%; border-radius: inherit; background: var(--tone) }

.bar::after {
  content: "";
  position: absolute;
  inset: -0.2rem auto -0.2rem 50%;
  width: 2px;
  background: var(--ink);
}

.size { color: var(--tone); font-weight: 600; text-align: end; font-variant-numeric: tabular-nums }

/* On a phone, the three stand side by side. */
@media (max-width: 719px) {
  .gauges { grid-template-columns: repeat(3, 1fr); gap: 0.7rem; font-size: min(0.8rem, 3.2vw) }
  .gauge { grid-template-columns: auto 1fr; gap: 0.2rem 0.25rem }
  .size { text-align: start }
  .bar { grid-area: 2 / 1 / auto / -1; height: 0.4rem }
}
