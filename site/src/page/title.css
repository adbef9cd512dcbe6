h1 { font-size: clamp(2.1rem, 9vw, 2.75rem) }
h1 em { color: var(--sand) }

.how { display: grid; gap: 0.7rem; margin: 0; padding: 0; list-style: none }
.how li { display: grid; grid-template-columns: 1.25rem 1fr; gap: 0.7rem; margin: 0 }
.how :global(svg) { width: 1.25rem; height: 1.25rem; margin-top: 0.1rem; color: var(--lagoon) }

.choices { display: grid; grid-template-columns: 1fr 1fr; gap: 0.5rem; margin: 0; padding: 0; border: 0 }
.choices legend { margin-bottom: 0.5rem; padding: 0 }

.choices label {
  position: relative;
  display: flex;
  flex-direction: column;
  align-items: start;
  gap: 0.1rem;
  padding: 0.6rem 0.75rem;
  border: 1px solid rgb(255 255 255 / 0.16);
  border-radius: 0.7rem;
}

.choices label:hover { background: rgb(255 255 255 / 0.05) }
.choices label:has(:checked) { border-color: var(--sand); background: rgb(255 217 138 / 0.1) }
.choices label:has(:focus-visible) { outline: 2px solid var(--foam); outline-offset: 2px }
.choices input { position: absolute; inset: 0; width: 100%; height: 100%; margin: 0; opacity: 0; cursor: pointer }
.choices input { scroll-margin-bottom: 3.5rem } /* The keyboard's choice stops clear of Dive. */
.choices small { color: var(--mist); font-size: 0.8rem; font-weight: 400; line-height: 1.3 }
.choices .best { color: var(--sand); font-weight: 600 }

/* In a narrow panel, Counterclockwise needs more than half of a row. */
.directions { display: flex; flex-wrap: wrap }
.directions label { flex: 1; min-width: max-content }

/* On a small screen the panel scrolls, and Dive stays within reach, above the sign that says so. */
.dock {
  position: sticky;
  bottom: 0;
  display: grid;
  margin-block: -0.5rem -2.5rem;
  padding-block: 0.5rem 2.5rem;
  background: var(--night);
  box-shadow: 0 1.5rem var(--night);
}

/* Once Dive is in its own place, the form goes over the room that's kept for the sign. */
.dock + :global(form) { position: relative }

@media (forced-colors: active) {
  .how :global(svg) { color: inherit }

  .choices label:has(:checked) {
    forced-color-adjust: none;
    border-color: Highlight;
    outline-color: CanvasText;
    background: Highlight;
    color: HighlightText;
  }

  .choices label:has(:checked) small { color: inherit }
}
