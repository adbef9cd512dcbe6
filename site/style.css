@import "stet/look";

@palette { color: #f5bd62; gray: cool }

:root {
  --night: #050f1f;
  --glass: rgb(5 15 31 / 0.78);
  --foam: #f4f8ff;
  --mist: #a9bdd6;
  --sand: #ffd98a;
  --lagoon: #35d0c5;
  --alarm: #ff8f7a;
  --rival: #6dff5c;
  --font-heading: "Iowan Old Style", "Palatino Linotype", Palatino, Georgia, serif;
}

.caption {
  color: var(--mist);
  font-size: 0.7rem;
  font-weight: 600;
  letter-spacing: 0.12em;
  text-transform: uppercase;
}

html, body { height: 100%; margin: 0; background: var(--night); color: var(--foam) }

/* A dive has the whole window. Before and after, a panel goes beside the stage or below it. */
main {
  position: fixed;
  inset: 0;
  background: var(--night);
  display: grid;
  grid-template: "panel stage" 1fr "panel strip" auto / auto minmax(0, 1fr);
}

.panel {
  --panel-gap: 1.25rem;
  grid-area: panel;
  display: flex;
  flex-direction: column;
  justify-content: safe center;
  gap: var(--panel-gap);
  box-sizing: border-box;
  width: min(28rem, 50vw);
  padding: 1.5rem 2rem;
  overflow-y: auto;
}

.panel > * { flex: none }

/* What's scrolled into view stops clear of the sign that there's more below. */
main, .panel { scroll-padding-bottom: 2.5rem }

.panel h1 { margin: 0; font-weight: 500; line-height: 1.05; letter-spacing: -0.02em; outline: none }
.panel header p { margin: 0.6rem 0 0; color: var(--mist); font-size: 1.05rem }

button.large { min-height: 3rem; font-size: 1.1rem; font-weight: 650 }

@media (orientation: portrait) {
  main { grid-template: "stage" 1fr / minmax(0, 1fr); overflow-y: auto }
  main:has(.panel) { grid-template: "stage" minmax(30dvh, 1fr) "strip" max-content "panel" max-content / minmax(0, 1fr) }

  /* On the results, the stage gives up its room to the score and the buttons. */
  main:has(.strip) { grid-template-rows: minmax(clamp(15dvh, 100dvh - 35rem, 30dvh), 1fr) max-content max-content }
  .panel { justify-self: center; width: min(34rem, 100%); padding: 1.25rem; overflow: visible }
}

/* At the bottom, a toast would cover the buttons on a phone. */
.toasts { --toasts-inset: 1rem 1rem auto auto }
