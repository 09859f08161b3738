.findings { display: grid; grid-template-columns: repeat(auto-fit, minmax(min(22rem, 100%), 1fr)); gap: 1rem 2rem; align-items: start }
.findings .stack { --gap: 0.75rem }
.findings .stack > :global(button) { width: fit-content }
.objections { margin: 0; padding-left: 1.1rem }
.objections li { margin: 0.1rem 0 }

figure { margin: 0 }
.bars { display: flex; height: 9rem; border-bottom: 1px solid var(--border) }
.bars > span { flex: 1; display: flex; flex-direction: column; justify-content: end; min-width: 0 }
.bars > span > span { width: 88% }
.payable { background: var(--kind) }
.excess { background: repeating-linear-gradient(135deg, var(--costly) 0 3px, color-mix(in srgb, var(--costly) 35%, transparent) 3px 6px) }

figcaption { display: flex; justify-content: space-between; margin-top: 0.3rem; font-size: 0.8rem; color: var(--muted-foreground) }
figcaption i { display: inline-block; width: 0.7rem; height: 0.7rem; margin: 0 0.3rem 0 0.7rem }
