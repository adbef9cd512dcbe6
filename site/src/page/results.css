h1 { padding-top: 0.3rem; font-size: clamp(1.9rem, 8vw, 2.3rem) }

.figures { display: grid; grid-template-columns: 1.7fr 1fr 1fr; gap: 0.9rem 1rem; margin: 0 }
.figures dd { margin: 0; font-size: 1.25rem; font-weight: 650; white-space: nowrap }
.score { grid-column: 1 / -1 }
.score dd { color: var(--sand); font-size: 3rem; line-height: 1.05 }

.likeness { margin: 0; color: var(--mist) }

.buttons { display: grid; grid-template-columns: 1fr 1fr; gap: 0.5rem }
.buttons .primary { grid-column: 1 / -1 }
