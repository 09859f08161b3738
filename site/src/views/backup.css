.stack { --gap: 0.5rem }
.stack :global(button) { width: 100% }
.notice { margin: 0; border-radius: 0 }

.sample {
  display: flex;
  flex-wrap: wrap;
  gap: 0 0.6rem;
  padding: 0.35rem 1.25rem;
  font-size: 0.85rem;
  background: color-mix(in srgb, var(--signal) 22%, var(--paper));
}
