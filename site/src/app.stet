// Stay on the Shore: a one-button dive into the Mandelbrot set.
import site
import widgets/toasts { ToastList }
import ./page/controls { Controls, PauseMenu }
import ./page/game
import ./page/hud { Hud }
import ./page/stage { Stage }
import ./page/results { Results }
import ./page/strip { Strip }
import ./page/title { Title }

const config = site.Config { base: "./", wasm: ["site/src/picture/patch"] }

view Page() {
  <main class="dark" on.keydown={controls.hear_key(event)}>
    <Stage>
      if game.phase == :diving { <Controls/> }
      if game.is_under_way { <Hud/> }
    </Stage>
    match game.phase {
      :choosing => <Title/>
      :over(outcome, album) => {
        <Results outcome={outcome} cards={album.cards}/>
        <Strip album={album}/>
      }
      :paused => <PauseMenu/>
      :diving | :skipping | :ending(_) | :judging(_) => {}
    }
    <ToastList/>
  </main>
}
