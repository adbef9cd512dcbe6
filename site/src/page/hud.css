/* Presses go through the gauges to the stage. */
.hud { position: absolute; inset: 0; pointer-events: none; user-select: none }

.gauge {
  position: absolute;
  display: grid;
  gap: 0.15rem;
  padding: 0.8rem 1rem;
  border-radius: 0.9rem;
  background: var(--glass);
  color: var(--mist);
  font-size: 0.85rem;
  font-variant-numeric: tabular-nums;
}

.gauge strong { color: var(--foam); font-size: 1.7rem; line-height: 1.1; white-space: nowrap }

.score { top: 1rem; left: 1rem; width: 14rem; --fill: var(--lagoon) }
.depth { top: 1rem; right: 1rem; width: 15rem; --fill: var(--mist) }

/* These hang from the score. On a small phone there's room for just two lines above the circle. */
.race { position: absolute; top: calc(100% + 2px); left: 0; display: grid; gap: 2px; justify-items: start }

.race .gauge {
  position: static;
  display: flex;
  align-items: baseline;
  gap: 0.35em;
  padding-block: 0.4rem;
  line-height: 1.2;
  white-space: nowrap;
}

.race b { font-size: 1.3em }
#rival-news, #rival-score { color: var(--rival) }
#lead-owner, #lead { color: var(--foam) }
#lead.behind { color: var(--alarm) }

.sonar { bottom: 1rem; left: 1rem; display: flex; align-items: center; gap: 0.9rem }
.sonar canvas { width: 6rem; height: 6rem; border-radius: 50%; background: #16263d }
.sonar div { display: grid; gap: 0.15rem; width: 5.1rem }

#shore { color: var(--sand) }
.draining :is(#shore, #score) { color: var(--alarm) }
.draining .score { --fill: var(--alarm) }

.bar { display: flex; align-items: center; gap: 0.6rem; margin-top: 0.4rem }
.bar > div { flex: 1; overflow: hidden; border-radius: 1rem; background: rgb(255 255 255 / 0.16) }
.bar > div > div { height: 0.5rem; background: var(--fill); transition: width 160ms linear }

#advice {
  position: absolute;
  bottom: 13%;
  left: 50%;
  width: max-content;
  max-width: 92%;
  margin: 0;
  padding: 0.5rem 1.1rem;
  translate: -50%;
  border-radius: 2rem;
  background: var(--glass);
  font-weight: 600;
  text-align: center;
}

#advice:empty { opacity: 0 }

@media (max-width: 700px), (max-height: 520px) {
  .gauge { padding: 0.55rem 0.7rem; font-size: 0.72rem }
  .gauge strong { font-size: 1.25rem }
  .race .gauge { padding-block: 0.2rem }
  .race b { font-size: 1.1em }
  .score, .depth { top: 0.5rem; width: min(11rem, 50% - 0.75rem) }
  .score, .sonar { left: 0.5rem }
  .depth { right: 0.5rem }
  .sonar { bottom: 0.5rem; gap: 0.6rem }
  .sonar canvas { width: 4rem; height: 4rem }
  .sonar div { width: 4.2rem }
  #advice { font-size: 0.85rem }
}

@media (orientation: portrait) { #advice { bottom: 7.5rem } }

/* That takes 10rem below the circle, whose radius is 46% of the width. A phone that has less has room
   for two lines between the sonar and the right edge, above the buttons. */
@media (22.5rem <= width <= 700px) and (max-aspect-ratio: 3 / 4) and (max-height: calc(92vw + 20rem)) {
  #advice {
    bottom: 3.5rem;
    left: 11rem;
    max-width: calc(100% - 11.5rem);
    padding: 0.15rem 0.45rem;
    translate: none;
    border-radius: 0.6rem;
    line-height: 1.15;
  }

  /* In a replay, Try to beat it has that place. */
  #advice.replay { bottom: 5.9rem; left: 0.5rem }
}

/* A wide window has no room below the circle, whose radius is 46% of its height, so this goes beside it. */
@media (min-aspect-ratio: 4 / 3) {
  #advice {
    bottom: 50%;
    left: calc(50% + 46dvh + 0.5rem);
    max-width: calc(50% - 46dvh - 1rem);
    padding-inline: 0.75rem;
    translate: 0 50%;
    border-radius: 0.9rem;
  }
}

/* Forced colors would give every background here the page's own color. */
@media (forced-colors: active) {
  .gauge { background: Canvas }
  .sonar canvas { forced-color-adjust: none }
  .bar > div { border: 1px solid; background: Canvas }
  .bar > div > div { background: CanvasText }
}
