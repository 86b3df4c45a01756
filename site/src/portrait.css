figure { display: grid; grid-template-columns: 6.5rem 1fr; gap: 0.9rem; align-items: center; margin: 0 }

svg {
  width: 100%;
  border: 3px solid var(--gold);
  border-radius: 50%;
  background: #b9d3c2;
  box-shadow: 0 6px 18px rgb(0 0 0 / 0.35);
  transition: background 0.3s;
}

figcaption {
  position: relative;
  display: grid;
  align-content: center;
  gap: 0.15rem;
  min-height: var(--neighbor-height);
  margin: 0;
  padding: 0.6rem 0.9rem;
  border-radius: 14px;
  color: var(--ink);
  background: white;
  box-shadow: 0 6px 18px rgb(0 0 0 / 0.35);
}

figcaption::before {
  content: "";
  position: absolute;
  top: calc(50% - 0.5rem);
  right: 100%;
  border: 0.5rem solid transparent;
  border-right-color: white;
}

figcaption span { color: var(--soft-ink); font-size: 0.75rem }
q { font: italic 1.02rem / 1.22 var(--font-heading) }

.head { transform-origin: 50% 80%; transition: transform 0.3s }
.mood-peering .head { transform: rotate(-7deg) scale(1.08) }
.mood-pleased .head { transform: rotate(5deg) }
.mood-pleased .mouth { fill: white }
.mood-aghast { background: #e9a5a0 }
.mood-aghast .mouth { fill: #5a1018 }

@media (prefers-reduced-motion: no-preference) {
  .mood-peering .eye { animation: scan 0.8s ease-in-out infinite alternate }
  .mood-aghast .head { animation: shudder 0.09s 8 alternate }
}

@keyframes scan { from { translate: -3px 1px } to { translate: 2px 1px } }
@keyframes shudder { to { translate: 3px 0 } }

@media (max-width: 719px) {
  figure { grid-template-columns: 4rem 1fr }
  figcaption { gap: 0; padding: 0.2rem 0.6rem }
  q { font-size: 0.88rem; line-height: 1.15 }
}
