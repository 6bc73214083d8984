.unlocks {
  display: flex;
  flex-wrap: wrap;
  align-items: center;
  gap: 0.75rem 1.25rem;
  padding: 1.1rem 1.25rem;
  border-radius: calc(var(--radius) * 1.5);
  background: var(--wash);
}
.unlocks > :last-child { flex: 1 1 16rem }
.equation {
  display: flex;
  align-items: center;
  gap: 0.6rem;
  padding: 0.7rem 1rem;
  border-radius: 2rem;
  background: var(--background);
  color: var(--muted-foreground);
}
.equation :global(.kind-icon svg) { width: 1.6rem; height: 1.6rem }
h2 { font-size: 1.3rem }
p { margin-top: 0.15rem }
dt { display: flex; align-items: center; gap: 0.4rem }
.calls { border-color: var(--warning) }
.calls li { align-items: center }
.calls h2, .calls li > div { display: flex; flex-wrap: wrap; align-items: center; gap: 0.3rem 0.6rem }
