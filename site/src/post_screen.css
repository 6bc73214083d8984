main { max-width: 46rem }
form { max-width: none }
li { flex-wrap: wrap; align-items: center }
li > div { flex-basis: 11rem }
.columns { --column-width: 9rem }

/* A season is longer than the window, so its total and its button stay in view. */
footer {
  position: sticky;
  bottom: 0;
  align-items: center;
  padding-block: 0.75rem;
  border-top: 1px solid var(--border);
  background: var(--background);
}
footer p { margin-inline-end: auto; align-self: center }
