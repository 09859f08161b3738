.contracts {
  display: grid;
  grid-template-columns: repeat(auto-fill, minmax(min(23rem, 100%), 1fr));
  gap: 1rem;
  align-items: start;
  margin-top: 1rem;
}

.contract > header { display: flex; align-items: start; gap: 0.15rem }
hgroup { flex: 1; min-width: 0; gap: 0 }
h2 { margin: 0; font-size: 1.15rem; overflow-wrap: anywhere }
h3 { margin: 1rem 0 0; font-size: 0.95rem; overflow-wrap: anywhere }

.bands { display: flex; flex-wrap: wrap; gap: 2px; margin: 0.4rem 0 0; padding: 0; list-style: none }

/* The line under each band thickens as the rates rise. */
.bands li {
  flex: 1;
  display: grid;
  align-content: start;
  margin: 0;
  padding: 0.3rem 0.45rem;
  line-height: 1.3;
  white-space: nowrap;
  border-bottom: 3px solid var(--kind);
  background: color-mix(in srgb, var(--kind) 12%, transparent);
}

.bands .is-free { border-bottom-color: color-mix(in srgb, var(--kind) 30%, transparent); background: var(--paper) }
.bands small { font-size: 0.75rem }
