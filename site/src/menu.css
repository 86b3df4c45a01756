.menu { display: flex; flex-wrap: wrap; gap: 0.4rem }

.menu button {
  padding-inline: 0.6rem;
  color: var(--cream);
  background: rgb(251 244 228 / 0.12);
  font-size: 0.8rem;
}

.menu button:hover { background: rgb(251 244 228 / 0.22) }

.help { width: min(36rem, 100% - 2rem); color: var(--ink); background: var(--cream) }
h2 { font: 600 1.7rem / 1.1 var(--font-heading); outline: none }

@media (max-width: 719px) {
  .menu { flex-wrap: nowrap; gap: 0.25rem }
  .menu button { padding-inline: 0.45rem; white-space: nowrap }
}
