.timeline { display: grid; gap: 0.3rem; margin: 0.9rem 0 0; font-size: 0.85rem }
.ends { display: flex; justify-content: space-between; color: var(--muted-foreground) }
figcaption, .working { margin: 0; font-size: 0.8rem; color: var(--muted-foreground) }
figcaption { margin-top: 0.5rem }

.track { position: relative }
.track > span { position: absolute; bottom: 0 }
.stages { height: 1.7rem }

.leg {
  top: 0;
  display: grid;
  place-items: center;
  container-type: inline-size;
  font-size: 0.72rem;
  color: #fff;
  background: var(--steel);
  border-radius: 4px;
  box-shadow: inset 0 0 0 1px var(--sheet);
}

.leg > span { max-width: 94cqw; overflow: hidden; text-overflow: ellipsis; white-space: nowrap }

@container (width < 2.6rem) {
  .leg > span { opacity: 0 }
}

.charge { display: grid; gap: 0.2rem; margin-top: 0.6rem }
.charge header { display: flex; flex-wrap: wrap; align-items: baseline; gap: 0 0.6rem }
h4 { margin: 0; font-size: 0.9rem; color: var(--foreground) }
.sums { margin-left: auto }

/* The background has a line for each day. */
.steps {
  height: 3.2rem;
  background-color: var(--paper);
  background-image: linear-gradient(90deg, var(--sheet) min(1px, 10%), transparent 0);
}

.step { min-height: 4px; background: var(--kind); border-radius: 2px 2px 0 0 }
.step.is-free { background: color-mix(in srgb, var(--kind) 30%, transparent) }

.future {
  top: 0;
  right: 0;
  pointer-events: none;
  border-left: 2px solid var(--foreground);
  background: repeating-linear-gradient(
    135deg,
    color-mix(in srgb, var(--sheet) 60%, transparent) 0 3px,
    transparent 3px 7px
  );
}
