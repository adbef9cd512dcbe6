import ../rules/plane { Point }
import ../rules/replay_code
import ../rules/session { Session }
import ../rules/survey { Survey }
import ../rules/tally

const tenth = plane.units_per_one / 10

// Paints a square of four pixels by four, whose first pixel is this many tenths from the origin.
fn paint_at(x: Int, y: Int, pitch: Int) -> Painting {
  across = Axis { first: x * tenth, pitch, pixels: 4 }
  paint(Patch { across, down: Axis { ..across, first: y * tenth }, level: 0 })
}

fn is_black(pixel: [u8]) -> Bool { pixel == [0, 0, 0, 255] }

test "the set is black, and pixels go across before they go down" {
  // The first row is 0, 0.2, 0.4 and 0.6 on the real axis, and the last is 0.6 above them.
  pixels = paint_at(0, 0, 2 * tenth).rgba.chunks(4).map(is_black)
  expect pixels[..4] == [true, true, false, false]
  expect pixels[12..] == [true, false, false, false]
}

// To the right of 1/4 on the real axis, every point escapes, and the nearer ones take longer.
fn steps_to_escape(units: Int) -> Int {
  var z = 0.0, steps = 0
  while z <= 100.0 { (z, steps) = (z * z + plane.to_float(units), steps + 1) }
  steps
}

test "a point that escapes on the last step isn't black, and one that needs another step is" {
  level = each(0..=plane.last_level)
  limit = 200 + 60 * level
  var slow = plane.units_per_one / 4, quick = plane.units_per_one
  while quick - slow >= 2 * finest_pitch {
    middle = (slow + quick) / 2
    if steps_to_escape(middle) > limit { slow = middle } else { quick = middle }
  }

  expect (steps_to_escape(slow), steps_to_escape(quick)) == (limit + 1, limit)
  across = Axis { first: slow, pitch: quick - slow, pixels: 2 }
  rgba = paint(Patch { across, down: Axis { ..across, first: 0, pixels: 1 }, level }).rgba
  expect rgba.chunks(4).map(is_black) == [true, false]
}

test "down the example dive, the picture is black at just the cells where the survey is" {
  set_time_limit(120s)
  var session = Session.replay(replay_code.read(replay_code.example))
  session.skip_to_end()

  // With these radii, a pixel can be put exactly on each cell's middle.
  views = session.dive().sights.map(sight => sight.view).filter(view => view.radius() % 24 == 0)
  expect views.size == 19 and views.any(view => view.depth > 2800)
  var black_cells = 0
  for view in views {
    half_cell = view.radius() / 24
    across = Axis { first: view.center.x - 23 * half_cell, pitch: 2 * half_cell, pixels: 24 }
    down = Axis { ..across, first: view.center.y - 23 * half_cell }
    pixels = paint(Patch { across, down, level: view.depth / 75 }).rgba.chunks(4).map(is_black)
    terrain = Survey.of(view).terrain
    for i, cell in survey.cells {
      expect pixels[(cell.y + 23) / 2 * 24 + (cell.x + 23) / 2] == (terrain[i] == :black)
    }

    black_cells += terrain.count(found => found == :black)
  }

  expect black_cells > 0
}

test "a rich view looks rich, though all of its coast is nearly out of steps" {
  // A dive from Lightning Point gets here by keeping to the edge of the black.
  view = View { center: Point { x: -103436532129237, y: -957666436445988 }, depth: 2430 }
  expect Survey.of(view).share(:shore) == 37 and tally.is_rich(37, 32)
  across = Axis { first: view.center.x - view.radius(), pitch: view.radius() / 12, pixels: 24 }
  down = Axis { ..across, first: view.center.y - view.radius() }
  rgba = paint(Patch { across, down, level: 32 }).rgba
  expect rgba.chunks(4).filter(pixel => pixel[..3].any(value => value >= 128)).size > 24 * 24 / 4
}

test "open water is blue" {
  for pixel in paint_at(15, 15, tenth).rgba.chunks(4) { expect pixel[2] > pixel[1] > pixel[0] }
}

test "only a patch with the edge of the set in it has coast" {
  expect paint_at(0, 0, 2 * tenth).has_coast
  expect not paint_at(15, 15, tenth / 10).has_coast
  expect not paint_at(-2, 0, tenth / 10).has_coast
}

test "water that only the last 60 steps reach is black in the preview, and worth painting finely" {
  across = Axis { first: plane.units_per_one / 4 + plane.units_per_one / 5000, pitch: 4, pixels: 1 }
  expect 200 < steps_to_escape(across.first) <= 260
  patch = Patch { across, down: Axis { ..across, first: 0 }, level: 1 }
  late = paint(patch)
  expect not is_black(late.rgba) and is_black(late.preview) and late.has_coast
  deeper = paint(Patch { ..patch, level: 2 })
  expect deeper.preview == deeper.rgba and not deeper.has_coast
}

test "at the sea floor, no row or column of the finest pixels repeats the one before" {
  // The point i is on the edge of the set at every depth.
  across = Axis { first: -63, pitch: finest_pitch, pixels: 32 }
  down = Axis { ..across, first: plane.units_per_one - 63 }
  rgba = paint(Patch { across, down, level: plane.last_level }).rgba
  for line in 1..32 {
    row = List.filled_by(32, i => 4 * (32 * line + i))
    column = List.filled_by(32, i => 4 * (32 * i + line))
    expect row.any(at => rgba[at] != rgba[at - 4 * 32])
    expect column.any(at => rgba[at] != rgba[at - 4])
  }
}
