.choices { max-height: 70vh }
label { display: flex; align-items: center; gap: 0.6rem; padding-block: 0.3rem; cursor: pointer }
label small { display: block; font-weight: 400 }
.avoidable { display: flex; align-items: center; justify-content: end; gap: 0.75rem }
.avoidable strong { min-width: 4rem }
.meter { width: clamp(3rem, 16vw, 16rem); height: 0.9rem }
.meter span { display: block; height: 100%; border-radius: 2px; background: var(--pale-steel) }
.meter .is-best { background: var(--signal) }
