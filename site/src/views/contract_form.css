.charge-fields {
  display: grid;
  gap: 0.45rem;
  padding: 0.75rem;
  border: 1px solid var(--border);
  border-left: 4px solid var(--kind);
  border-radius: var(--radius);
}

.events { display: flex; flex-wrap: wrap; align-items: end; gap: 0.5rem }
.events label { flex: 1 1 9rem; min-width: 0 }

.band { display: grid; grid-template-columns: 2.4rem 4rem auto 5.5rem 5.5rem 2rem; justify-content: start; align-items: center; gap: 0.4rem }
.band input { width: 100%; min-width: 0; text-align: right }
.band > span:nth-child(3) { width: 4.2rem; text-align: right; white-space: nowrap }
.onward { grid-column: span 3; min-width: 11.4rem; text-align: right }
.link { justify-self: start }

@media (width < 34rem) {
  .band { grid-template-columns: 2.2rem 3rem 4.2rem minmax(0, 1fr) 2rem; gap: 0.25rem; font-size: 0.85rem }
  .onward { min-width: 0 }
  .span { display: none }
}
