// Maps the plane to a canvas. This is where the screen's size comes in, and only drawing uses it.
import ../rules/camera { Camera }
import ../rules/plane { Point }

// A canvas's size, in its own pixels.
pub data Screen { width: Int, height: Int }

// Returns the radius of the scored circle, which always fits on the screen.
pub fn Screen.radius(self) -> F64 { 0.46 * F64(max(min(@width, @height), 1)) }

// Unlike a View, a lens can be partway between two ticks. Its x and y are in the plane's units.
pub data Lens { screen: Screen, x: F64, y: F64, depth: F64, pixels_per_unit: F64 }

pub fn Lens.new(screen: Screen, camera: Camera, progress: F64 = 0.0) -> Lens {
  // The lens is as deep as the dive, plus the part of a tick that has passed.
  spec ahead = if camera.view.depth < 3000 { progress } else { 0.0 }
  claim if 0.0 <= progress <= 1.0 {
    (result.depth - F64(camera.view.depth) - ahead).abs() <= 1e-9
  }

  (from, to) = (camera.view, camera.next_view())
  depth = between(from.depth, to.depth, progress)
  magnification = (depth / F64(plane.ticks_per_level)).exp2()
  Lens {
    screen,
    x: between(from.center.x, to.center.x, progress),
    y: between(from.center.y, to.center.y, progress),
    depth,
    pixels_per_unit: screen.radius() * magnification / F64(plane.widest_radius),
  }
}

fn between(from: Int, to: Int, progress: F64) -> F64 { F64(from) + F64(to - from) * progress }

pub fn Lens.screen_x(self, x: Int) -> F64 {
  F64(@screen.width) / 2.0 + (F64(x) - @x) * @pixels_per_unit
}

pub fn Lens.screen_y(self, y: Int) -> F64 {
  F64(@screen.height) / 2.0 + (F64(y) - @y) * @pixels_per_unit
}

// Returns where the other's center is, in radii right and down, if it's inside the scored circle.
pub fn Lens.spot_of(self, other: Lens) -> (F64, F64)? {
  scale = @pixels_per_unit / @screen.radius()
  (right, down) = ((other.x - @x) * scale, (other.y - @y) * scale)
  if right * right + down * down <= 1.0 { (right, down) } else { none }
}

pub fn Lens.level(self) -> plane.Level {
  claim if 0.0 <= @depth <= 3000.0 { F64(75 * result) <= @depth < F64(75 * result + 75) }

  plane.level_at(@depth.to_int_clamped(0, plane.sea_floor))
}

// Returns how far the lens is from its level to the next, from 0 to 1.
pub fn Lens.through_level(self) -> F64 { @depth / F64(plane.ticks_per_level) - F64(@level()) }
