.share { display: grid; gap: 0.5rem; width: 100% }

.line { display: flex; flex-wrap: wrap; gap: 0.5rem }
.share button { flex: 1 }

code {
  max-height: 5.5rem;
  overflow-y: auto;
  padding: 0.55rem 0.75rem;
  border: 1px dashed rgb(255 255 255 / 0.25);
  border-radius: 0.5rem;
  background: none;
  font-size: 0.82rem;
  word-break: break-all;
  user-select: all;
}

/* Where the results may scroll, the code goes below their buttons, since it can be long. */
@media (orientation: portrait), (max-height: 720px) {
  .share { display: contents }
  .share > :is(.caption, code) { order: 1; flex: none }
  .share button { padding-inline: 0.4rem; font-size: 0.875rem }
}

/* Without their icons, the three buttons fit on one line of a narrow panel. */
@media (max-width: 359px), (orientation: landscape) and (max-width: 720px) {
  .share :global(svg) { display: none }
}
