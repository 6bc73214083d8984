fieldset { gap: 0.35rem }
label {
  padding: 0.55rem 0.7rem;
  border: 1px solid var(--border);
  border-radius: var(--radius);
  cursor: pointer;
}
label:has(:checked) { border-color: var(--ink); background: var(--wash) }
small { display: block; overflow-wrap: anywhere }

/* A winter's weeks are more than the sheet can show at once. */
form > button { position: sticky; bottom: 0; width: 100% }
form > button:disabled { opacity: 1; background: var(--muted); color: var(--muted-foreground) }
