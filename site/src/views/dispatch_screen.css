.comparison { display: grid; grid-template-columns: minmax(0, 1fr) 24rem; gap: 1.25rem; align-items: start; margin-top: 1rem }

.plan, .plan > .panel { display: grid; gap: 0.75rem }

/* In one column, the Send buttons come before the headline and the choices, which can be long. */
@media (width < 60rem) {
  .comparison { grid-template-columns: minmax(0, 1fr) }
  .plan { display: contents }
  .send { order: -1 }
}

.booked { display: flex; flex-wrap: wrap; align-items: center; justify-content: end; gap: 0.4rem; margin: 0.6rem 0 0 }

.verdict {
  display: flex;
  align-items: center;
  gap: 1.1rem;
  padding: 1.25rem;
  color: #fff;
  border-radius: var(--radius);
  background: var(--ribs), var(--steel);
}

.verdict :global(svg) { flex: none; width: 3rem; height: 3rem; color: var(--signal) }
.verdict h2 { margin: 0; font: 700 clamp(1.1rem, 3vw, 1.7rem)/1.2 var(--stencil); color: inherit }
.verdict p { margin: 0.2rem 0 0; font-size: 1.05rem }

h3 { margin: 0; font-size: 1rem }
ol, ul { margin: 0; padding: 0; list-style: none }

.plan li { display: grid; grid-template-columns: 5.6rem 1fr auto; gap: 0.5rem; margin: 0; padding-block: 0.6rem; border-bottom: 1px solid var(--border) }
.day { color: var(--muted-foreground) }
.load { display: grid; gap: 0.15rem }
.not-ready { font-weight: 600; color: var(--warned) }
.part { padding-left: 0.4rem; border-left: 3px solid var(--kind) }
.total { display: flex; align-items: baseline; justify-content: space-between; margin: 0 }
.total strong { font-size: 1.3rem }

.held { margin-top: 1.5rem }
.held ul { display: flex; flex-wrap: wrap; gap: 0.5rem; margin-top: 0.5rem }
.held li { display: flex; flex-wrap: wrap; align-items: center; gap: 0.4rem 1rem; margin: 0; padding: 0.5rem 0.75rem }
