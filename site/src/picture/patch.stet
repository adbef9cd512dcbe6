// Paints a rectangle of the plane. Every picture of the set on the page is made of these.
import ../rules/orbit
import ../rules/plane { Level, View }
import ./colors { Color, Palette }

// A float holds every whole number up to this, which is 8 on the plane.
pub const edge = 1 << 53

// Neighboring pixels are always at least four floats apart.
pub const finest_pitch = 4

pub type Pixels = Int where 1 <= it <= 2048

// A row or a column of pixels: where the first is, and how far apart they are, in the plane's
// units.
pub data Axis { first: Int, pitch: Int, pixels: Pixels }
  where finest_pitch <= pitch <= plane.widest_radius and -edge <= first <= edge - pitch * pixels

pub fn Axis.position(self, pixel: Int) -> F64 {
  require 0 <= pixel < @pixels

  plane.to_float(@first + pixel * @pitch)
}

// Blocks would appear if rounding gave two pixels the same position, and it never does.
pub proof fn has_no_blocks(axis: Axis, earlier: Int, later: Int) {
  require 0 <= earlier < later < axis.pixels
  claim axis.position(earlier) < axis.position(later)

  stays_apart(axis.first + earlier * axis.pitch, axis.first + later * axis.pitch)
}

proof fn stays_apart(low: Int, high: Int) {
  require -edge <= low, low + finest_pitch <= high <= edge
  claim plane.to_float(low) < plane.to_float(high)
}

pub data Patch { across: Axis, down: Axis, level: Level }

pub const card_width = 600
pub const card_height = 450

// A postcard is as tall as the view's circle.
pub fn Patch.postcard(view: View) -> Patch {
  claim never panics

  pitch = 2 * view.radius() / card_height
  Patch {
    across: Axis { first: view.center.x - pitch * card_width / 2, pitch, pixels: card_width },
    down: Axis { first: view.center.y - pitch * card_height / 2, pitch, pixels: card_height },
    level: plane.level_at(view.depth),
  }
}

pub data Painting {
  width: Pixels,
  height: Pixels,
  rgba: List<u8>,

  // This is false if the patch is all black, or all far from the shore.
  has_coast: Bool,
}

export fn paint(patch: Patch) -> Painting {
  palette = Palette(patch.level)
  limit = orbit.step_limit(patch.level)
  xs = List.filled_by(patch.across.pixels, column => patch.across.position(column))
  near = 4.0 * plane.to_float(patch.across.pitch)
  var rgba = List<u8>(), has_coast = false
  for row in 0..patch.down.pixels {
    for found in orbit.escapes(xs, patch.down.position(row), limit) {
      if found is some(escape) {
        has_coast = has_coast or escape.distance() < near
        add_pixel(edit rgba, palette.color(escape))
      } else {
        add_pixel(edit rgba, colors.black)
      }
    }
  }

  Painting { width: patch.across.pixels, height: patch.down.pixels, rgba, has_coast }
}

fn add_pixel(edit rgba: List<u8>, color: Color) {
  rgba.push(u8(color.red.to_int_clamped(0, 255)))
  rgba.push(u8(color.green.to_int_clamped(0, 255)))
  rgba.push(u8(color.blue.to_int_clamped(0, 255)))
  rgba.push(255)
}
