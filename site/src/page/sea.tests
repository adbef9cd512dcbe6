import math { tau }
import test_tabs { BrowserTab, css, wait }
import ../helpers { circle_radius, open_game, text_of }
import ../picture/patch { Axis, Patch }
import ../rules/camera { Camera }
import ../rules/orbit
import ../rules/plane { View }
import ../rules/recording { Recording }
import ../rules/replay_code
import ../rules/session { Session }

with test_tabs

// In a window of 300 pixels, a layer has this many points to the radius at the top of its level.
const sharpness = 256

// A plain model of one layer, with no lens, tiles or atlas. The color at a spot is blended from the
// four points round it.
fn layer_color(view: View, right: F64, down: F64, level: Int) -> List<F64> {
  pitch = (plane.widest_radius >> level) / sharpness
  (columns, x_share) = points_round(view.center.x, right, pitch)
  (rows, y_share) = points_round(view.center.y, down, pitch)
  painting = patch.paint(Patch { across: columns, down: rows, level })
  rgba = if level > view.depth / 75 { painting.preview } else { painting.rgba }
  List.filled_by(3, channel => {
    top = blend(F64(rgba[channel]), F64(rgba[channel + 4]), x_share)
    bottom = blend(F64(rgba[channel + 8]), F64(rgba[channel + 12]), x_share)
    blend(top, bottom, y_share)
  })
}

// Returns the grid's points on either side of a spot, and how far it is from one to the other.
fn points_round(center: Int, offset: F64, pitch: Int) -> (Axis, F64) {
  spot = center + offset.floor().to_int_clamped()
  first = spot - (spot - pitch / 2).floor_mod(pitch)
  (Axis { first, pitch, pixels: 2 }, (F64(center - first) + offset) / F64(pitch))
}

fn blend(from: F64, to: F64, share: F64) -> F64 { from + (to - from) * share }

// Returns how far the stage's colors are from the model's, on average, out of 255.
fn error_on_stage(tab: BrowserTab, view: View) -> F64 {
  box = tab.bounding_box(css("#stage"))
  radius = circle_radius(box)
  units_per_pixel = F64(plane.widest_radius) / (F64(view.depth) / 75.0).exp2() / radius
  level = view.depth / 75
  next_share = max(F64(view.depth % 75) / 75.0 - 0.4, 0.0) / 0.6
  var total = 0.0
  for i in 0..100 {
    // These two rings are between the pointer's track and the rim, clear of the instruments.
    (distance, angle) = (radius * if i % 2 == 0 { 0.68 } else { 0.9 }, F64(i) * tau / 100.0)
    x = (box.width / 2.0 + distance * angle.cos()).floor() + 0.5
    y = (box.height / 2.0 + distance * angle.sin()).floor() + 0.5
    right = (x - box.width / 2.0) * units_per_pixel
    down = (y - box.height / 2.0) * units_per_pixel
    own = layer_color(view, right, down, level)
    next = layer_color(view, right, down, min(level + 1, 40))
    seen = tab.color_at(css("#stage"), x, y)
    for channel, value in [seen.r, seen.g, seen.b] {
      total += (F64(value) - blend(own[channel], next[channel], next_share)).abs()
    }
  }

  total / 300.0
}

// Rounding leaves an error of under 2. Half the sharpness, or a tick's lag, is over 6.
test "the stage shows the view at full sharpness all the way down, and at the sea floor" {
  set_time_limit(180s)
  var example = Session.replay(replay_code.read(replay_code.example))
  example.skip_to_end()
  tab = open_game()
  tab.set_frame_rate(5)
  tab.visit("/?dive={replay_code.example}")

  // At 50 and 98 seconds, the next layer is fading in. The dive ends a third of a second later.
  var now = 0
  for second in [11, 50, 76, 96, 98, 99] {
    // A tiny window is quick to paint, so it's opened up only for a look.
    tab.resize(40, 40)
    wait(1s * (second - now - 1))
    tab.resize(300, 300)
    wait(1s)
    now = second
    depth = min(50 + 30 * second, 3000)
    sight = example.dive().sights.first_where(it => it.view.depth == depth) else panic("no survey")
    expect error_on_stage(tab, sight.view) < 3.0
  }

  expect text_of(tab, "#zoom") == "×1.1 trillion"
}

test "the stage has the screen's own pixels, up to two to a point and 1,300 on its short side" {
  (height, pixel_ratio, pixels) = each((100, 2.0, 200), (100, 3.0, 200), (700, 2.0, 1300))
  tab = open_game()
  tab.click("Dive")
  tab.resize(height + 10, height, pixel_ratio: pixel_ratio)
  wait(100ms)
  expect tab.attribute(css("#stage"), "height") == "{pixels}"
}

// This dive keeps to coast so dense that much of it runs out of steps. It keeps enough air that
// no murk comes inside the circle.
const dense_dive = Recording {
  site: :seahorses,
  direction: :clockwise,
  presses: [
    602, 659, 728, 788, 792, 871, 892, 940, 955, 1011, 1048, 1057, 1128, 1132, 1184, 1190, 1203,
    1223, 1264,
  ],
  end: 1300,
}

// Plays that dive for some frames of six ticks, and pauses it so that every tile gets painted.
fn pause_dense_dive(frames: Int) -> (BrowserTab, View) {
  tab = open_game()
  tab.set_frame_rate(5)
  tab.resize(40, 40)
  tab.visit("/?dive={replay_code.write(dense_dive)}")
  wait(200ms * frames)
  tab.press("p")
  tab.resize(300, 300)
  wait(1s)
  var camera = Camera(dense_dive.site.first_view(), dense_dive.direction)
  for _ in 0..6 * frames {
    camera = camera.after_tick(dense_dive.presses.has(camera.view.depth))
  }

  (tab, camera.view)
}

// Returns the steps that the points round a pixel take to escape, for both layers' grids. It takes
// in a ring more than is blended, to allow for rounding.
fn steps_round(view: View, x: Int, y: Int) -> List<Int> {
  units_per_pixel = F64(view.radius()) / 138.0
  var steps = List<Int>()
  for level in view.depth / 75..=view.depth / 75 + 1 {
    pitch = (plane.widest_radius >> level) / sharpness
    (columns, _) = points_round(view.center.x, (F64(x) - 149.5) * units_per_pixel, pitch)
    (rows, _) = points_round(view.center.y, (F64(y) - 149.5) * units_per_pixel, pitch)
    for i in 0..16 {
      cx = plane.to_float(columns.first + (i % 4 - 1) * pitch)
      cy = plane.to_float(rows.first + (i / 4 - 1) * pitch)
      steps.push(orbit.escape(cx, cy, 2000)?.steps else 2001)
    }
  }

  steps
}

fn brightness_at(tab: BrowserTab, x: Int, y: Int) -> Int {
  color = tab.color_at(css("#stage"), F64(x) + 0.5, F64(y) + 0.5)
  max(color.r, max(color.g, color.b))
}

// The points there take about 1,180 steps, and level 16 allows 1,160.
test "late in a level, coast that only the next level will reach is still black" {
  set_time_limit(120s)
  (tab, view) = pause_dense_dive(111)
  expect view.depth == 1266 and brightness_at(tab, 72, 210) == 0
}

test "all through a level, the stage is black wherever the score finds only black" {
  set_time_limit(180s)
  (tab, view) = pause_dense_dive(each(100, 108, 112))
  var black_pixels = 0
  for y in 0..300 by 6 {
    for x in 0..300 by 6 {
      // This ring is clear of the instruments.
      if not (90.0 < F64(x - 150).hypot(F64(y - 150)) < 130.0) { continue }
      if steps_round(view, x, y).all(steps => steps > 200 + 60 * 16) {
        expect brightness_at(tab, x, y) == 0
        black_pixels += 1
      }
    }
  }

  expect black_pixels > 50
}
