.invoices { display: grid; grid-template-columns: 19rem minmax(0, 1fr); gap: 1.25rem; align-items: start; margin-top: 1rem }

nav { display: grid; gap: 0.5rem; max-height: 80vh; padding: 2px; overflow-y: auto }

@media (width < 60rem) {
  .invoices { grid-template-columns: minmax(0, 1fr) }
  nav { max-height: 14rem }
}

.summary {
  display: grid;
  grid-template-columns: minmax(0, 1fr) auto;
  gap: 0.2rem 0.5rem;
  padding: 0.65rem 0.8rem;
  text-align: left;
  overflow-wrap: anywhere;
  border-left: 4px solid transparent;
  border-radius: 6px;
  background: var(--sheet);
  box-shadow: 0 1px 2px #0002;
}

.summary[aria-current] { border-left-color: var(--signal) }
.summary small { grid-column: 1 / -1 }

article > header { display: flex; align-items: start }
hgroup { flex: 1; min-width: 0; gap: 0 }
h2 { margin: 0; font-size: 1.25rem; overflow-wrap: anywhere }
