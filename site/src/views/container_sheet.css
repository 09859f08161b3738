.container-sheet { width: min(46rem, 100vw); max-width: none; background: var(--sheet) }
.title { display: flex; align-items: start; gap: 0.25rem }
.title > :global(*) { margin: 0 }
.title hgroup { flex: 1; min-width: 0 }
h2 { margin: 0; font: 700 1.4rem/1.2 var(--stencil); overflow-wrap: anywhere }
h3 { margin: 1.25rem 0 0.5rem; font-size: 1rem }

.moves {
  display: grid;
  grid-template-columns: repeat(auto-fit, minmax(6.2rem, 1fr));
  gap: 0.6rem 0.3rem;
  padding: 0;
  list-style: none;
  font-size: 0.8rem;
  line-height: 1.3;
}

.moves li {
  display: flex;
  flex-direction: column;
  justify-content: space-between;
  margin: 0;
  padding: 0.35rem 0.6rem 0 0;
  color: var(--muted-foreground);
  border-top: 4px solid var(--border);
}

.moves .is-recorded { color: var(--foreground); border-top-color: var(--primary) }
.granting { margin-top: 0.75rem }
.expecting { justify-content: end; margin-top: 0.75rem }
