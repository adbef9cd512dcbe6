const tenth = plane.units_per_one / 10

// Paints a square of four pixels by four, whose first pixel is this many tenths from the origin.
fn paint_at(x: Int, y: Int, pitch: Int) -> Painting {
  across = Axis { first: x * tenth, pitch, pixels: 4 }
  paint(Patch { across, down: Axis { ..across, first: y * tenth }, level: 0 })
}

fn is_black(pixel: [u8]) -> Bool { pixel == [0, 0, 0, 255] }

test "the set is black, and pixels go across before they go down" {
  // The first row is 0, 0.2, 0.4 and 0.6 on the real axis, and the last is 0.6 above them.
  pixels = paint_at(0, 0, 2 * tenth).rgba.chunks(4).map(is_black)
  expect pixels[..4] == [true, true, false, false]
  expect pixels[12..] == [true, false, false, false]
}

test "open water is blue" {
  for pixel in paint_at(15, 15, tenth).rgba.chunks(4) { expect pixel[2] > pixel[1] > pixel[0] }
}

test "only a patch with the edge of the set in it has coast" {
  expect paint_at(0, 0, 2 * tenth).has_coast
  expect not paint_at(15, 15, tenth / 10).has_coast
  expect not paint_at(-2, 0, tenth / 10).has_coast
}

test "at the sea floor, no row or column of the finest pixels repeats the one before" {
  // The point i is on the edge of the set at every depth.
  across = Axis { first: -63, pitch: finest_pitch, pixels: 32 }
  down = Axis { ..across, first: plane.units_per_one - 63 }
  rgba = paint(Patch { across, down, level: plane.last_level }).rgba
  for line in 1..32 {
    row = List.filled_by(32, i => 4 * (32 * line + i))
    column = List.filled_by(32, i => 4 * (32 * i + line))
    expect row.any(at => rgba[at] != rgba[at - 4 * 32])
    expect column.any(at => rgba[at] != rgba[at - 4])
  }
}
