// Draws what the player steers by: the scored circle, the pointer, the chosen spot and the rival.
import browser
import math { tau }
import ../picture/lens { Lens }
import ../rules/camera { Direction }
import ../rules/dive { Dive }
import ../rules/tally

const ink = "rgb(3 12 26 / 0.9)"
const chalk = "#ffffff"

// This is --rival in style.css. The sea has no such green at any depth.
const rival_green = "#6dff5c"

pub fn draw(pen: CanvasRenderingContext2D, lens: Lens, dive: Dive, rival: Lens?) {
  pen.save()
  pen.translate(F64(lens.screen.width) / 2.0, F64(lens.screen.height) / 2.0)

  // From here on, the scored circle has a radius of 100.
  scale = lens.screen.radius() / 100.0
  pen.scale(scale, scale)
  pen.line_cap = :round
  draw_murk(pen, dive)
  draw_porthole(pen)
  if rival is some(other) and lens.spot_of(other) is some((x, y)) {
    draw_rival(pen, 100.0 * x, 100.0 * y)
  }

  target_x = (lens.screen_x(dive.camera.target.x) - F64(lens.screen.width) / 2.0) / scale
  target_y = (lens.screen_y(dive.camera.target.y) - F64(lens.screen.height) / 2.0) / scale
  draw_target(pen, target_x, target_y)
  draw_pointer(pen, camera.heading(lens.depth), dive.camera.direction)
  pen.restore()
}

// As the air runs out, the black or the water closes in, though never over the pointer.
fn draw_murk(pen: CanvasRenderingContext2D, dive: Dive) {
  if dive.tally.air == tally.full_air { return }
  danger = 1.0 - F64(dive.tally.air) / F64(tally.full_air)
  color = if dive.survey.is_mostly_black() { "0 0 0" } else { "8 34 74" }
  clear = 130.0 - 72.0 * danger
  murk = pen.create_radial_gradient(0, 0, clear, 0, 0, clear + 55.0)
  murk.add_color_stop(0, "rgb({color} / 0)")
  murk.add_color_stop(1, "rgb({color} / {min(2.0 * danger, 0.94)})")
  pen.fill_style = murk
  pen.fill_rect(-2000, -2000, 4000, 4000)
}

// What's outside the circle isn't scored, so it's dimmed.
fn draw_porthole(pen: CanvasRenderingContext2D) {
  pen.begin_path()
  pen.rect(-2000, -2000, 4000, 4000)
  pen.arc(0, 0, 100, 0, tau)
  pen.fill_style = "rgb(3 12 26 / 0.42)"
  pen.fill(:evenodd)
  circle(pen, 0.0, 0.0, 100.0)
  pen.stroke_style = "rgb(255 255 255 / 0.4)"
  pen.line_width = 0.4
  pen.stroke()
}

// The pointer and the target are white lines, so this is solid and green, and has a name. It's
// larger than the target, which starts on top of it.
fn draw_rival(pen: CanvasRenderingContext2D, x: F64, y: F64) {
  pen.fill_style = rival_green
  pen.stroke_style = ink
  pen.line_width = 1.8
  pen.line_join = :round
  pen.begin_path()
  for (dx, dy) in [(1.0, 0.0), (0.0, 1.0), (-1.0, 0.0), (0.0, -1.0)] {
    pen.line_to(x + 5.5 * dx, y + 5.5 * dy)
  }

  pen.close_path()
  pen.stroke()
  pen.fill()
  pen.font = "bold 6px sans-serif"
  pen.text_align = :center
  pen.stroke_text("Rival", x, y + 12.5)
  pen.fill_text("Rival", x, y + 12.5)
}

fn draw_target(pen: CanvasRenderingContext2D, x: F64, y: F64) {
  pen.begin_path()
  for (dx, dy) in [(1.0, 0.0), (0.0, 1.0), (-1.0, 0.0), (0.0, -1.0)] {
    pen.move_to(x + 1.6 * dx, y + 1.6 * dy)
    pen.line_to(x + 4.0 * dx, y + 4.0 * dy)
  }

  stroke_outlined(pen, 0.7)
}

fn draw_pointer(pen: CanvasRenderingContext2D, heading: F64, direction: Direction) {
  orbit = 100.0 * camera.pointer_orbit
  circle(pen, 0.0, 0.0, orbit)
  pen.stroke_style = "rgb(255 255 255 / 0.28)"
  pen.line_width = 0.4
  pen.stroke()

  // The pointer is drawn straight up, and the canvas is turned under it. A mirror takes its dots
  // too.
  pen.scale(direction.mirror, 1.0)
  pen.rotate(heading)
  for dot in 1..=5 {
    behind = 0.1 + 0.09 * F64(dot)
    circle(pen, -orbit * behind.sin(), -orbit * behind.cos(), 0.01)
    stroke_outlined(pen, 2.2 - 0.34 * F64(dot))
  }

  pen.begin_path()
  pen.move_to(0, -8)
  pen.line_to(0, 6.0 - orbit)
  stroke_outlined(pen, 0.5)
  circle(pen, 0.0, -orbit, 6.0)
  stroke_outlined(pen, 1.5)
}

fn circle(pen: CanvasRenderingContext2D, x: F64, y: F64, radius: F64) {
  pen.begin_path()
  pen.arc(x, y, radius, 0, tau)
}

// A dark edge keeps a white line visible against the brightest surf.
fn stroke_outlined(pen: CanvasRenderingContext2D, width: F64) {
  pen.stroke_style = ink
  pen.line_width = width + 1.8
  pen.stroke()
  pen.stroke_style = chalk
  pen.line_width = width
  pen.stroke()
}
