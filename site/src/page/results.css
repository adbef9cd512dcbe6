h1 { padding-top: 0.3rem; font-size: clamp(1.9rem, 8vw, 2.3rem) }

.figures { display: grid; grid-template-columns: 1.7fr 1fr 1fr; gap: 0.9rem 1rem; margin: 0 }
.figures dd { margin: 0; font-size: 1.25rem; font-weight: 650; white-space: nowrap }
.score { grid-column: 1 / -1; display: flex; flex-wrap: wrap; align-items: baseline; column-gap: 0.9rem }
.score dt { width: 100% }
.score dd { color: var(--sand); font-size: 3rem; line-height: 1.05 }
.score .standing { color: var(--mist); font-size: 0.9rem; font-weight: 400 }
.score .new { color: var(--lagoon); font-weight: 650 }

.likeness { margin: 0; color: var(--mist) }

/* On a small screen the panel scrolls, and these stay within reach. */
.buttons {
  position: sticky;
  bottom: 0;
  display: grid;
  grid-template-columns: 1fr 1fr;
  gap: 0.5rem;
  margin-block: -0.6rem;
  padding-block: 0.6rem;
  background: var(--night);
}

@media (orientation: landscape) { .buttons { bottom: -1.5rem } }

.buttons .primary { grid-column: 1 / -1 }
