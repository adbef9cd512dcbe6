@import "stet/look";

@palette { color: #f5bd62; gray: cool }

html, body { height: 100%; margin: 0; background: #050f1f }

main { position: fixed; inset: 0; overflow: hidden }

#stage { display: block; position: absolute; inset: 0; width: 100%; height: 100% }

#helm {
  position: absolute;
  inset: 0;
  width: 100%;
  height: 100%;
  border-radius: 0;
  background: none;
  outline: none;
  touch-action: none;
  -webkit-tap-highlight-color: transparent;
}
