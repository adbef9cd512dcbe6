h1 { padding-top: 0.3rem; font-size: clamp(1.9rem, 8vw, 2.3rem) }

.figures { display: grid; grid-template-columns: 1.7fr 1fr 1fr; gap: 0.9rem 1rem; margin: 0 }
.figures dd { margin: 0; font-size: 1.25rem; font-weight: 650; white-space: nowrap }
.score { grid-column: 1 / -1; display: flex; flex-wrap: wrap; align-items: baseline; column-gap: 0.9rem }
.score dt { width: 100% }
.score dd { color: var(--sand); font-size: 3rem; line-height: 1.05 }
.score .standing { color: var(--mist); font-size: 0.9rem; font-weight: 400 }
.score .new { color: var(--lagoon); font-weight: 650 }

/* The verdict goes beside the score, so it's in view whenever that is, and pushes nothing down. */
.score:has(.verdict) {
  container-type: inline-size;
  display: grid;
  grid-template: "caption standing standing" auto "score score verdict" auto / max-content 1fr auto;
  column-gap: 0.5rem;
}

.score:has(.verdict) dd:not(.standing) { align-self: end }
.score dd { grid-area: score }
.score .standing { grid-area: standing }
.score .verdict { grid-area: verdict; display: grid; line-height: 1.15; text-align: right; white-space: normal }
.verdict strong { color: var(--foam); font-size: min(1.35rem, 5.8cqw) }
.verdict .lost { color: var(--alarm) }
.verdict span { color: var(--rival); font-size: 0.9rem; font-weight: 400 }

.likeness { margin: 0; color: var(--mist) }

.buttons { display: flex; flex-wrap: wrap; gap: 0.5rem }
.buttons button { flex: 1 }
.buttons .primary { flex-basis: 100% }

/* Where the panel may scroll, the score and the buttons come first, and the small print after. */
@media (orientation: portrait), (max-height: 720px) {
  .panel { --panel-gap: 0.6rem; padding: 0.5rem 1.25rem }
  .panel header { display: contents }
  .long { letter-spacing: 0; text-transform: none } /* A second line would push the buttons down. */
  .panel h1 { margin-top: calc(-1 * var(--panel-gap)); font-size: 1.6rem }
  .figures { row-gap: 0.3rem }
  .score > dd:not(.standing) { font-size: 2.25rem }
  .panel .story, .likeness { order: 1; margin: 0 }
}
