.pairing {
  display: flex;
  gap: 0.6rem;
  padding: 0.75rem;
  border-radius: var(--radius);
  background: var(--wash);
}
.pairing :global(svg) { flex: none; margin-top: 0.2em; color: var(--ink) }
