.box {
  overflow: hidden;
  font-size: 0.8rem;
  line-height: 1.3;
  border-radius: 6px;
  background: var(--sheet);
  box-shadow: 0 1px 2px #0003;
}

/* The heading is the side of the container. An empty one is paler. */
h3 {
  margin: 0;
  padding: 0.5rem 2rem 0.5rem 0.55rem;
  font: 700 0.875rem/1.2 var(--stencil);
  overflow-wrap: anywhere;
  color: #fff;
  background: var(--ribs), var(--steel);
}

h3 button { font: inherit; color: inherit }
h3 button:hover { text-decoration: underline; background: none }
.is-empty h3 { background: var(--ribs), var(--pale-steel) }

.about, footer { display: flex; justify-content: space-between; gap: 0.5rem; margin: 0; padding: 0.4rem 0.55rem }
.cargo { overflow: hidden; text-overflow: ellipsis; white-space: nowrap }
.stay { flex: none; color: var(--muted-foreground) }

.charge-line {
  display: grid;
  grid-template-columns: minmax(0, 1fr) auto;
  gap: 0 0.4rem;
  margin: 0 0.55rem 0.4rem;
  padding-left: 0.45rem;
  border-left: 3px solid var(--kind);
}

.name { overflow-wrap: anywhere }
.amount { font-weight: 600 }
.pace, .extra { grid-column: 1 / -1; font-size: 0.75rem; color: var(--muted-foreground) }
[data-status="running"] .pace { font-weight: 600; color: var(--costly) }
[data-status="soon"] .pace { font-weight: 600; color: var(--warned) }
[data-status="free"] .pace { color: var(--safe) }
[data-status="idle"] { border-left-color: color-mix(in srgb, var(--kind) 35%, transparent) }

.truck-day { margin: 0 0.55rem 0.4rem; font-weight: 600 }

footer { align-items: baseline; border-top: 1px dashed var(--border) }
footer span { color: var(--muted-foreground) }
footer strong { font-size: 0.95rem }

.flag {
  display: flex;
  align-items: center;
  gap: 0.35rem;
  margin: 0;
  padding: 0.2rem 0.55rem;
  font-weight: 600;
  color: var(--muted-foreground);
  background: var(--paper);
}

.flag.advised { color: #2b1f00; background: var(--signal) }
