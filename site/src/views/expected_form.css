.is-overdue { font-weight: 600; color: var(--costly) }
