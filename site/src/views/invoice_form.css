.line { display: grid; grid-template-columns: 1fr 1fr 6rem 8rem auto; align-items: end; gap: 0.5rem }
.line label { min-width: 0; margin: 0 }
.line output { padding-bottom: 0.4rem; text-align: right; color: var(--muted-foreground) }
.option { display: grid }

@media (width < 42rem) {
  .line { grid-template-columns: 1fr 1fr auto; padding-top: 0.5rem; border-top: 1px solid var(--border) }
  .line label:nth-child(2) { grid-column: span 2 }
}
