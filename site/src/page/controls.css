#helm {
  position: absolute;
  inset: 0;
  width: 100%;
  height: 100%;
  border-radius: 0;
  background: none;
  outline: none;
  touch-action: none;
  -webkit-tap-highlight-color: transparent;
}

/* The measures here are set in stage.css. */
.corner { position: absolute; right: var(--edge); bottom: var(--edge); display: flex; gap: var(--button-gap) }

.corner .challenge {
  position: absolute;
  right: 0;
  bottom: calc(100% + var(--challenge-gap));
  width: 100%;
  min-height: var(--challenge-height);
  border-radius: 2rem;
}

.corner button:not(.challenge) {
  padding: 0;
  width: var(--button-size);
  height: var(--button-size);
  border: 0;
  border-radius: 50%;
  background: var(--glass);
}

/* With forced colors, the look gives a pressed button an icon that's meant for this background. */
@media (forced-colors: active) { .corner button[aria-pressed="true"] { background: Highlight } }

.pause-menu[open] { display: grid; gap: 0.6rem; width: min(18rem, 90vw); background: var(--night); text-align: center }
.pause-menu > * { margin: 0 }
.pause-menu p { color: var(--alarm) }
.pause-menu h2 { font-size: 1.8rem; font-weight: 500 }

/* While the menu rises into place, it would carry off the notice that's fixed to the screen. */
.pause-menu:has(:global(.pinch-notice)) { animation-duration: 0s }
