// The canvas that the dive is drawn on, and the loop of frames that moves it along.
import browser
import ../picture/lens { Lens, Screen }
import ../picture/tiles
import ../rules/camera { Camera }
import ./atlas
import ./game
import ./graphics
import ./instruments
import ./pinch
import ./sea

// A larger canvas would cost time on every frame, and the tiles are no sharper than this.
const longest_short_side = 1300.0

// The children are laid over the canvas, by the measures in stage.css.
pub view Stage(children: view()) {
  <div class="stage">
    <canvas
      id="stage"
      role="img"
      aria-label="The Mandelbrot set"
      on.mount={await animate(element)}
    ></canvas>

    // A stage with no tiles looks just like blank water. The pause menu has a notice of its own.
    if atlas.is_stalled and game.phase != :paused {
      <p role="alert">"The picture couldn't be loaded. Still trying…"</p>
    }
    children()
  </div>
}

// All that a frame depends on. While it stays the same, nothing is drawn.
data Scene {
  camera: Camera,
  lens: Lens,
  rival: Lens?,
  has_instruments: Bool,
  revision: Int,
  wipes: Int,
}

// All that the choice of tiles depends on.
data Outlook { screen: Screen, camera: Camera, is_moving: Bool }

fn animate(canvas: HTMLCanvasElement) {
  pen = canvas.get_context("2d", alpha: false) else return
  var drawn: Scene? = none, planned: Outlook? = none
  var last_frame = await Window.next_frame()
  loop {
    now = await Window.next_frame()
    pinch.measure()
    game.advance(now - last_frame)
    last_frame = now

    screen = fit(canvas)
    camera = game.camera()
    outlook = Outlook { screen, camera, is_moving: game.phase == :diving }
    if planned != outlook {
      atlas.wish_for(tiles.wish_list(screen, camera, outlook.is_moving))
    }

    planned = outlook

    progress = game.session.progress()
    lens = Lens(screen, camera, progress: progress)
    rival = game.race.rival_camera().map(other => Lens(screen, other, progress: progress))
    scene = Scene {
      camera,
      lens,
      rival,
      has_instruments: game.is_under_way,
      revision: atlas.revision,
      wipes: graphics.wipes,
    }

    if drawn != scene { draw(pen, scene) }
    drawn = scene
  }
}

fn draw(pen: CanvasRenderingContext2D, scene: Scene) {
  sea.draw(pen, scene.lens)
  if scene.has_instruments {
    instruments.draw(pen, scene.lens, game.session.dive(), scene.rival)
  }
}

// Gives the canvas as many pixels as the box that it's shown in.
fn fit(canvas: HTMLCanvasElement) -> Screen {
  (width, height) = (F64(max(canvas.client_width, 1)), F64(max(canvas.client_height, 1)))
  ratio = min(min(window.device_pixel_ratio, 2.0), longest_short_side / min(width, height))
  screen = Screen {
    width: (width * ratio).round().to_int_clamped(1, 16_000),
    height: (height * ratio).round().to_int_clamped(1, 16_000),
  }

  if canvas.width != screen.width { canvas.width = screen.width }
  if canvas.height != screen.height { canvas.height = screen.height }
  screen
}
