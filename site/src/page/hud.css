/* The measures here are set in stage.css. Presses go through the gauges to the stage. */
.hud { position: absolute; inset: 0; pointer-events: none; user-select: none }

.gauge {
  position: absolute;
  display: grid;
  gap: 0.15rem;
  padding: var(--gauge-padding-y) var(--gauge-padding-x);
  border-radius: 0.9rem;
  background: var(--glass);
  color: var(--mist);
  font-size: var(--gauge-font);
  font-variant-numeric: tabular-nums;
}

.gauge strong { color: var(--foam); font-size: var(--figure-font); line-height: 1.1; white-space: nowrap }

.score { top: var(--edge); left: var(--edge); width: var(--score-width); --fill: var(--lagoon) }
.depth { top: var(--edge); right: var(--edge); width: var(--depth-width); --fill: var(--mist) }

/* These hang from the score. On a small phone there's room for just two lines above the circle. */
.race { position: absolute; top: calc(100% + 2px); left: 0; display: grid; gap: 2px; justify-items: start }

.race .gauge {
  position: static;
  display: flex;
  align-items: baseline;
  gap: 0.35em;
  padding-block: var(--race-padding-y);
  line-height: 1.2;
  white-space: nowrap;
}

.race b { font-size: var(--race-figure-font) }
#rival-news, #rival-score { color: var(--rival) }
#lead-owner, #lead { color: var(--foam) }
#lead.behind { color: var(--alarm) }

.sonar { bottom: var(--edge); left: var(--edge); display: flex; align-items: center; gap: var(--sonar-gap) }
.sonar canvas { width: var(--sonar-size); height: var(--sonar-size); border-radius: 50%; background: #16263d }
.sonar div { display: grid; gap: 0.15rem; width: var(--sonar-words-width) }

#shore { color: var(--sand) }
.draining :is(#shore, #score) { color: var(--alarm) }
.draining .score { --fill: var(--alarm) }

.bar { display: flex; align-items: center; gap: 0.6rem; margin-top: 0.4rem }
.bar > div { flex: 1; overflow: hidden; border-radius: 1rem; background: rgb(255 255 255 / 0.16) }
.bar > div > div { height: 0.5rem; background: var(--fill); transition: width 160ms linear }

#advice {
  position: absolute;
  bottom: var(--advice-bottom);
  left: var(--advice-left);
  width: max-content;
  max-width: var(--advice-room);
  margin: 0;
  padding: var(--advice-padding);
  translate: var(--advice-shift);
  border-radius: var(--advice-rounding);
  background: var(--glass);
  font-size: var(--advice-font, inherit);
  font-weight: 600;
  line-height: var(--advice-line-height, inherit);
  text-align: center;
}

#advice.replay { bottom: var(--replay-bottom); left: var(--replay-left) }
#advice:empty { opacity: 0 }

/* Forced colors would give every background here the page's own color. */
@media (forced-colors: active) {
  .gauge { background: Canvas }
  .sonar canvas { forced-color-adjust: none }
  .bar > div { border: 1px solid; background: Canvas }
  .bar > div > div { background: CanvasText }
}
