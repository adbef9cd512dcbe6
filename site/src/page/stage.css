.stage { grid-area: stage; position: relative; overflow: hidden }

#stage { position: absolute; inset: 0; width: 100%; height: 100% }

[role="alert"] {
  position: absolute;
  top: 35%;
  left: 50%;
  width: max-content;
  max-width: 80%;
  margin: 0;
  padding: 0.5rem 1.1rem;
  translate: -50%;
  border-radius: 0.9rem;
  background: var(--glass);
  color: var(--alarm);
  font-weight: 600;
  text-align: center;
}

/* The gauges, the buttons and the advice have to keep clear of each other and of the circle. So all
   their measures are set here, for each shape of window, and hud.css and controls.css use them. */
.stage {
  --edge: 1rem;

  --gauge-padding-x: 1rem;
  --gauge-padding-y: 0.8rem;
  --gauge-font: 0.85rem;
  --figure-font: 1.7rem;
  --score-width: 14rem;
  --depth-width: 15rem;
  --race-padding-y: 0.4rem;
  --race-figure-font: 1.3em;

  --sonar-size: 6rem;
  --sonar-gap: 0.9rem;
  --sonar-words-width: 5.1rem;

  --button-size: 3rem;
  --button-gap: 0.5rem;
  --challenge-gap: 0.5rem;
  --challenge-height: var(--control-height);

  /* These follow from the rest, and are measured from the bottom left corner. */
  --sonar-top: calc(var(--edge) + 2 * var(--gauge-padding-y) + var(--sonar-size));
  --sonar-right: calc(
    var(--edge) + 2 * var(--gauge-padding-x) + var(--sonar-size) + var(--sonar-gap) + var(--sonar-words-width)
  );
  --buttons-top: calc(var(--edge) + var(--button-size));
  --circle-right: calc(50% + 46dvmin); /* That radius is Screen.radius, in lens.stet. */
}

@media (max-width: 700px), (max-height: 520px) {
  .stage {
    --edge: 0.5rem;

    --gauge-padding-x: 0.7rem;
    --gauge-padding-y: 0.55rem;
    --gauge-font: 0.72rem;
    --figure-font: 1.25rem;
    --score-width: min(11rem, 50% - 1.5 * var(--edge));
    --depth-width: var(--score-width);
    --race-padding-y: 0.2rem;
    --race-figure-font: 1.1em;

    --sonar-size: 4rem;
    --sonar-gap: 0.6rem;
    --sonar-words-width: 4.2rem;

    --button-size: 2.75rem;
    --button-gap: 0.25rem;

    --advice-font: 0.85rem;
  }
}

/* The advice has three places. The usual one is centered below the circle. */
.stage {
  --advice-left: 50%;
  --advice-bottom: 13%;
  --advice-shift: -50%;
  --advice-room: 92%;
  --advice-padding: 0.5rem 1.1rem;
  --advice-rounding: 2rem;
  --replay-left: var(--advice-left);
  --replay-bottom: var(--advice-bottom);
}

/* In an upright window, that's above Try to beat it, whichever size the buttons are. */
@media (orientation: portrait) { .stage { --advice-bottom: 7.5rem } }

/* A short phone hasn't the 10rem below the circle for that, so it goes beside the sonar and above the
   buttons. A query can't use a variable: 92vw is the circle, and 20rem is that room on both sides. */
@media (22.5rem <= width <= 700px) and (max-aspect-ratio: 3 / 4) and (max-height: calc(92vw + 20rem)) {
  .stage {
    --clearance: 0.3rem;
    --advice-left: calc(var(--sonar-right) + var(--clearance));
    --advice-bottom: calc(var(--buttons-top) + var(--button-gap));
    --advice-shift: none;
    --advice-room: calc(100% - var(--advice-left) - var(--edge));
    --advice-padding: 0.15rem 0.45rem;
    --advice-rounding: 0.6rem;
    --advice-line-height: 1.15;

    /* In a replay, Try to beat it has that place, so the label goes above the sonar. */
    --replay-left: var(--edge);
    --replay-bottom: calc(var(--sonar-top) + var(--clearance));
  }

  /* With only 6.5rem below the circle, that button would touch it. */
  @media (max-height: calc(92vw + 13rem)) { .stage { --challenge-gap: 0.25rem; --challenge-height: 2.5rem } }
}

/* A wide window has no room below the circle, so the advice goes beside it. */
@media (min-aspect-ratio: 4 / 3) {
  .stage {
    --clearance: 0.5rem;
    --advice-left: calc(var(--circle-right) + var(--clearance));
    --advice-bottom: 50%;
    --advice-shift: 0 50%;
    --advice-room: calc(100% - var(--advice-left) - var(--clearance));
    --advice-padding: 0.5rem 0.75rem;
    --advice-rounding: 0.9rem;
  }
}
