@import "stet/look";

@palette { color: #f5bd62; gray: cool }

:root {
  --night: #050f1f;
  --glass: rgb(5 15 31 / 0.78);
  --foam: #f4f8ff;
  --mist: #a9bdd6;
  --sand: #ffd98a;
  --lagoon: #35d0c5;
  --alarm: #ff8f7a;
  --font-heading: "Iowan Old Style", "Palatino Linotype", Palatino, Georgia, serif;
}

.caption {
  color: var(--mist);
  font-size: 0.7rem;
  font-weight: 600;
  letter-spacing: 0.12em;
  text-transform: uppercase;
}

html, body { height: 100%; margin: 0; background: var(--night); color: var(--foam) }

main { position: fixed; inset: 0; overflow: hidden }

#stage { display: block; position: absolute; inset: 0; width: 100%; height: 100% }

#helm {
  position: absolute;
  inset: 0;
  width: 100%;
  height: 100%;
  border-radius: 0;
  background: none;
  outline: none;
  touch-action: none;
  -webkit-tap-highlight-color: transparent;
}
