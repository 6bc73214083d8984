.segmented { flex: none }
.segmented > [aria-pressed=true] {
  background: var(--wash);
  color: var(--ink);
  box-shadow: 0 0 0 1px var(--ink);
}
