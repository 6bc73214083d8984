fieldset { gap: 0.35rem }
label {
  padding: 0.55rem 0.7rem;
  border: 1px solid var(--border);
  border-radius: var(--radius);
  cursor: pointer;
}
label:has(:checked) { border-color: var(--ink); background: var(--wash) }
small { display: block; overflow-wrap: anywhere }

/* A winter's weeks are more than the sheet can show at once, so they scroll above the button. */
.options { display: grid; gap: 1rem }
.options:empty { display: none }
@media screen {
  .options {
    max-height: max(14rem, 100dvh - 23.5rem);
    overflow-y: auto;

    /* A shade along the bottom says that there's more. The list's end covers it. */
    background:
      linear-gradient(transparent, var(--popover) 50%) bottom / 100% 3rem no-repeat local,
      linear-gradient(transparent, var(--border)) bottom / 100% 1.5rem no-repeat;
  }
}
form > button { width: 100% }
form > button:disabled { opacity: 1; background: var(--muted); color: var(--muted-foreground) }
