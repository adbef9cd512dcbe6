.strip {
  grid-area: strip;
  z-index: 1;
  display: flex;
  justify-content: safe center;
  gap: 0.8rem;
  margin: 0;
  padding: 1.4rem 1.25rem 1.1rem;
  overflow-x: auto;
  list-style: none;
}

li { flex: 0 1 14rem; min-width: 7.75rem; margin: 0 }

button {
  display: grid;
  align-content: start;
  gap: 0;
  width: 100%;
  height: 100%;
  padding: 0.4rem 0.4rem 0.5rem;
  border-radius: 0.25rem;
  background: #fbf5e6;
  color: #14233a;
  font-family: var(--font-heading);
  line-height: 1.25;
  text-align: left;
  rotate: -1.2deg;
  transition: translate 150ms, rotate 150ms;
}

li:nth-child(even) button { rotate: 1.1deg }
li button:hover { translate: 0 -0.2rem }
li button[aria-pressed="true"] { translate: 0 -0.4rem; rotate: 0deg; box-shadow: 0 0 0 3px var(--night), 0 0 0 5px var(--sand) }

canvas { width: 100%; height: auto; margin-bottom: 0.35rem; background: #0b3568 }
strong { font-size: 1rem }
small { color: #4a5a72; font-size: 0.78rem; font-style: italic }

@media (orientation: landscape) and (max-height: 520px) {
  .strip { padding-block: 0.9rem 0.5rem }
  li { flex-basis: 6rem; min-width: 6rem }
  strong { font-size: 0.8rem }
  small { display: none }
}

@media (orientation: portrait) and (max-height: 640px) {
  .strip { padding-block: 0.9rem 0.5rem }
  button { grid-template-columns: 100% }
  canvas { height: 3.25rem; object-fit: cover }
}
