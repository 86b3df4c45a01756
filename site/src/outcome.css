.outcome { place-content: center; gap: 0.5rem; min-height: var(--tools-height); text-align: center }
h2 { font: 600 1.7rem / 1.1 var(--font-heading) }
h2, p { margin: 0 }
.caught { color: #b3202f }

button { min-height: 2.75rem }
.hand-back { font-size: 1.05rem; font-weight: 600 }
.again { display: grid; grid-template-columns: auto auto; gap: 0.5rem }
