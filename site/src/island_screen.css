.hero {
  --seascape-height: clamp(8rem, 17vw, 13.5rem);
  display: grid;
  overflow: hidden;
  border-radius: calc(var(--radius) * 2);
  background: linear-gradient(100deg, var(--summer-sky), var(--winter-sky));
}
.hero hgroup {
  order: -1;
  z-index: 1;
  max-width: 46rem;
  padding: clamp(1.25rem, 4vw, 2.5rem);
  padding-bottom: 0;
}
.hero :global(svg) { margin-top: clamp(-4rem, 2.5rem - 8vw, 0.5rem) }
.hero p { color: inherit }
h1 { margin-block: 0.25rem 0.5rem; font-size: clamp(1.9rem, 5vw, 3rem); line-height: 1.1 }
.outlook { max-width: 34rem; font-size: 1.1rem }

.urgent { display: flex; gap: 0.6rem; max-width: none }
.urgent :global(svg) { flex: none; margin-top: 0.2em; color: var(--primary-text) }
.urgent a { font-weight: 600; white-space: nowrap }
header { margin-top: 2.5rem }
h2 { font-size: 1.6rem }

.week {
  display: flex;
  justify-content: space-between;
  gap: 0.5rem;
  padding: 0.6rem 0.7rem;
  border: 1px solid var(--border);
  border-radius: var(--radius);
  color: var(--muted-foreground);
}
.cover { display: flex; align-items: center; gap: 0.35rem }
.covered {
  border-color: var(--primary);
  background: var(--primary);
  color: var(--primary-foreground);
  font-weight: 550;
}

/* For the shop's noticeboard. */
@media print {
  .hero { background: none }
  .hero hgroup { padding: 0 }
  .hero :global(svg) { display: none }
  header { margin-top: 1rem }
  .months { grid-template-columns: repeat(3, 1fr); gap: 0.75rem; font-size: 0.75rem }
  .week { padding: 0.1rem 0.4rem }
  .covered { border-color: black; background: none; color: black; font-weight: 700 }
}
