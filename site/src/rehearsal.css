.rehearsal {
  display: grid;
  grid-template-columns: auto auto;
  gap: 0.3rem 0.5rem;
  align-items: center;
  align-content: space-evenly;
  min-height: var(--neighbor-height);
  padding: 0.3rem 0.8rem;
  border: 3px dashed var(--chalk);
  border-radius: 14px;
  color: white;
  background: #24496b;
}

h2 { display: flex; align-items: center; gap: 0.4rem; margin: 0; color: inherit; font: 600 1.4rem / 1.1 var(--font-heading) }
.lifted { margin: 0; font-weight: 600; text-align: end }

.endings { grid-column: 1 / -1; display: grid; grid-template-columns: 1fr 1fr; gap: 0.5rem }
button { min-height: 2.75rem; font-weight: 600 }

@media (max-width: 719px) {
  .rehearsal { gap: 0.15rem 0.5rem; padding: 0.15rem 0.5rem 0.25rem }
  h2 { font-size: 1.1rem }
  button { min-height: 2.5rem }
}
