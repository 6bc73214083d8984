.filters { margin-block: 1.5rem }

.tile {
  display: grid;
  grid-template-columns: auto auto minmax(0, 1fr);
  align-items: center;
  gap: 0 0.5rem;
  padding: 0.6rem 0.7rem;
  border: 1px solid transparent;
  border-radius: var(--radius);
  background: var(--wash);
  color: var(--foreground);
  text-decoration: none;
}
.tile:hover { border-color: var(--ink) }
.tile small { grid-column: 2 / -1; color: inherit; opacity: 0.85; overflow-wrap: anywhere }
.days { font-weight: 550; white-space: nowrap }
.standing {
  display: flex;
  align-items: center;
  justify-content: end;
  gap: 0.3rem;
  color: var(--ink);
  font-size: 0.85rem;
}
.standing span { overflow: hidden; text-overflow: ellipsis; white-space: nowrap }

/* What can be had stands out, and what has gone recedes. */
.is-locked {
  border: 1px dashed var(--ink);
  background: color-mix(in srgb, var(--wash) 35%, transparent);
}
.is-unlocked, .is-called { border-color: var(--ink) }
:is(.is-unlocked, .is-called) .standing { font-weight: 600 }
.is-taken, .is-unstaffed {
  border-color: var(--border);
  background: none;
  color: var(--muted-foreground);
}
:is(.is-taken, .is-unstaffed) :is(.days, .standing) { color: inherit; font-weight: 400 }
.is-mine { background: var(--ink); color: var(--background) }
.is-mine .standing, .is-mine :global(.kind-icon) { color: inherit; font-weight: 600 }
