figure { display: grid; gap: 0.3rem; margin: 0 }
figcaption { display: flex; align-items: baseline; gap: 0.8rem; margin: 0; font-size: 0.85rem }
.caption { margin-right: auto }

/* The rival's line is dashed and on top, so that both show where they're tied. */
.own { color: var(--sand); --line: solid }
.rival { color: var(--rival); --line: dashed }
.rival polyline { stroke-dasharray: 4 5 }

figcaption :is(.own, .rival)::before {
  content: "";
  display: inline-block;
  width: 1.1rem;
  margin-right: 0.3rem;
  border-top: 2px var(--line);
  vertical-align: middle;
}

svg { width: 100%; height: auto }
path { fill: none; stroke: rgb(255 255 255 / 0.2) }
text { fill: var(--mist); font-size: 11px }
polyline { fill: none; stroke: currentColor; stroke-width: 2; stroke-linejoin: round }
circle { fill: currentColor }

/* Forced colors change the page behind a drawing, and leave the drawing alone. */
@media (forced-colors: active) {
  .own { color: CanvasText }
  .rival { color: LinkText }
  path { stroke: CanvasText; stroke-width: 0.5 }
  text { fill: CanvasText }
}
