// Stay on the Shore: a one-button dive into the Mandelbrot set.
import site
import ./page/game
import ./page/hud { Hud }
import ./page/stage { Stage }

const config = site.Config { base: "./", wasm: ["site/src/picture/patch"] }

view Page() {
  <main class="dark" data-phase={game.phase.name}>
    <Stage/>
    if game.phase == :diving {
      <Helm/>
      <Hud/>
    } else {
      <button class="primary" style.position="fixed" autofocus on.click={game.start(:island)}>
        "Dive"
      </button>
    }
  </main>
}

// The one button covers the whole stage. It acts as it goes down, since timing is the game.
view Helm() {
  <button
    id="helm"
    class="plain"
    aria-label="Steer toward the pointer"
    autofocus
    on.pointerdown={if event.button == 0 { game.press() }}
    on.keydown={if event.key is " " | "Enter" and not event.repeat { game.press() }}
  ></button>
}
