// Paints a rectangle of the plane. Every picture of the set on the page is made of these.
import ../rules/orbit
import ../rules/plane { Level, View }
import ./colors { Color, Palette }

// A float holds every whole number up to this, which is 8 on the plane.
pub const edge = 1 << 53

// Neighboring pixels are always at least four floats apart.
pub const finest_pitch = 4

pub type Pixels = Int where 1 <= it <= 2048

// A row or a column of pixels: where the first is, and how far apart they are, in the plane's
// units.
pub data Axis { first: Int, pitch: Int, pixels: Pixels }
  where finest_pitch <= pitch <= plane.widest_radius and -edge <= first <= edge - pitch * pixels

pub fn Axis.position(self, pixel: Int) -> F64 {
  require 0 <= pixel < @pixels

  plane.to_float(@first + pixel * @pitch)
}

// Blocks would appear if rounding gave two pixels the same position, and it never does.
pub proof fn has_no_blocks(axis: Axis, earlier: Int, later: Int) {
  require 0 <= earlier < later < axis.pixels
  claim axis.position(earlier) < axis.position(later)

  stays_apart(axis.first + earlier * axis.pitch, axis.first + later * axis.pitch)
}

proof fn stays_apart(low: Int, high: Int) {
  require -edge <= low, low + finest_pitch <= high <= edge
  claim plane.to_float(low) < plane.to_float(high)
}

pub data Patch { across: Axis, down: Axis, level: Level }

pub const card_width = 600
pub const card_height = 450

// A postcard is as tall as the view's circle.
pub fn Patch.postcard(view: View) -> Patch {
  claim never panics
  claim result.level == view.depth / 75

  // Its pixels are square, and it's centered on the view, with the widest whole pitch that fits.
  spec across = result.across
  spec down = result.down
  claim across.pixels == 600 and down.pixels == 450 and across.pitch == down.pitch
  claim across.first + 300 * across.pitch == view.center.x
  claim down.first + 225 * down.pitch == view.center.y
  claim 450 * down.pitch <= 2 * view.radius() < 450 * (down.pitch + 1)

  pitch = 2 * view.radius() / card_height
  Patch {
    across: Axis { first: view.center.x - pitch * card_width / 2, pitch, pixels: card_width },
    down: Axis { first: view.center.y - pitch * card_height / 2, pitch, pixels: card_height },
    level: plane.level_at(view.depth),
  }
}

pub data Painting {
  width: Pixels,
  height: Pixels,
  rgba: List<u8>,

  // A tile fades in while the dive is still on the level above, where more is black. These are the
  // pixels to show until then.
  preview: List<u8>,

  // This is false if the patch is all black, or all far from the shore and from running out of
  // steps.
  has_coast: Bool,
}

// Whether a row's first pixels are pure black just where a survey at that level would find black.
spec fn shows_row(rgba: [u8], patch: Patch, level: Level, row: Int, columns: Int) -> Bool {
  require 0 <= row < patch.down.pixels, 0 <= columns <= patch.across.pixels

  start = 4 * row * patch.across.pixels
  start + 4 * columns <= rgba.size and every column in 0..columns {
    at = start + 4 * column
    (rgba[at] == 0 and rgba[at + 1] == 0 and rgba[at + 2] == 0)
      == orbit.is_black(patch.across.position(column), patch.down.position(row), level)
  }
}

export fn paint(patch: Patch) -> Painting {
  claim result.width == patch.across.pixels and result.height == patch.down.pixels
  claim result.rgba.size == 4 * result.width * result.height
  claim result.preview.size == result.rgba.size
  claim every row in 0..result.height {
    shows_row(result.rgba, patch, patch.level, row, result.width)
  }

  claim every row in 0..result.height {
    shows_row(result.preview, patch, max(patch.level - 1, 0), row, result.width)
  }

  palette = Palette(patch.level)
  limit = orbit.step_limit(patch.level)
  level_above: Level = max(patch.level - 1, 0)
  xs = List.filled_by(patch.across.pixels, column => patch.across.position(column))
  near = 4.0 * plane.to_float(patch.across.pitch)
  var rgba = List<u8>(), preview = List<u8>(), has_coast = false
  for row in 0..patch.down.pixels {
    invariant rgba.size == 4 * row * xs.size and preview.size == rgba.size

    for column, found in orbit.escapes(xs, patch.down.position(row), limit) {
      invariant rgba.size == 4 * (row * xs.size + column) and preview.size == rgba.size
      invariant shows_row(rgba, patch, patch.level, row, column)
      invariant shows_row(preview, patch, level_above, row, column)

      proof orbit.is_black_if_late(xs[column], patch.down.position(row), patch.level, level_above)
      if found is some(escape) {
        is_late = escape.steps > orbit.step_limit(level_above)
        has_coast = has_coast or is_late or escape.distance() < near
        color = palette.color(escape)
        add_lit_pixel(edit rgba, color)
        if is_late { add_pixel(edit preview, 0, 0, 0) } else { add_lit_pixel(edit preview, color) }
      } else {
        add_pixel(edit rgba, 0, 0, 0)
        add_pixel(edit preview, 0, 0, 0)
      }
    }
  }

  Painting { width: patch.across.pixels, height: patch.down.pixels, rgba, preview, has_coast }
}

// No color of the palette's is near black. The least blue of 1 lets that be proved of the pixel.
fn add_lit_pixel(edit rgba: List<u8>, color: Color) {
  red = u8(color.red.to_int_clamped(0, 255))
  green = u8(color.green.to_int_clamped(0, 255))
  add_pixel(edit rgba, red, green, u8(color.blue.to_int_clamped(1, 255)))
}

fn add_pixel(edit rgba: List<u8>, red: u8, green: u8, blue: u8) {
  rgba.push(red)
  rgba.push(green)
  rgba.push(blue)
  rgba.push(255)
}
