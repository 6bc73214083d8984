.columns { --column-width: 22rem; --gap: 2.5rem }
h2 { font-size: 1.2rem }
.coming a { font-weight: 600 }
.coming small { white-space: normal; overflow-wrap: anywhere }

.pair {
  display: grid;
  grid-template-columns: 1fr auto 1fr;
  align-items: center;
  gap: 0.5rem;
  color: var(--muted-foreground);
}
.pair + .pair, :is(.pair, .idle) + .idle { margin-top: 0.6rem }
.ticket {
  display: grid;
  align-content: start;
  align-self: stretch;
  gap: 0.15rem;
  padding: 0.7rem 0.8rem;
  border: 1px solid transparent;
  border-radius: var(--radius);
  background: var(--wash);
  color: var(--foreground);
  text-decoration: none;
}
.ticket:hover { border-color: var(--ink) }
.ticket small { display: flex; align-items: center; gap: 0.35rem; color: var(--ink) }
.unspent { border: 1px dashed var(--ink); background: none }

.cottage { margin-top: 2rem }
.cottage h2 { display: flex; align-items: center; gap: 0.5rem }
.cottage p { white-space: pre-line; overflow-wrap: anywhere }
