main { max-width: 46rem }
form { max-width: none }
li { flex-wrap: wrap; align-items: center }
li > div { flex-basis: 11rem }
.columns { --column-width: 9rem }

/* A season is longer than the window, so its total and its button stay in view. */
footer {
  position: sticky;
  bottom: 0;
  align-items: center;
  padding-block: 0.75rem;
  border-top: 1px solid var(--border);
  background: var(--background);
}
footer p { margin-inline-end: auto; align-self: center }

/* On a phone the nav is along the bottom, and the button has to clear it. */
@media (max-width: 48rem) {
  footer { bottom: calc(3.5rem + env(safe-area-inset-bottom)); flex-wrap: wrap }
  footer p { flex: 1 0 100% }
}
