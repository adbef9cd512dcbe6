// The Mandelbrot set itself. A point c is in the set if z → z² + c never runs away from zero.
import ./plane { Level }

// An orbit is followed well past the circle of radius 2, which makes distances more accurate.
pub const escape_radius_squared = 10_000.0

// A point that's still in orbit after this many steps is black, both on screen and for the score.
pub fn step_limit(level: Level) -> Int { 200 + 60 * level }

// The state of an orbit as it escaped: z, and its derivative with respect to c.
pub data Escape { steps: Int, x: F64, y: F64, dx: F64, dy: F64 }

// Returns none for a point that's black.
pub fn escape(cx: F64, cy: F64, limit: Int) -> Escape? {
  if is_in_main_body(cx, cy) { return none }

  var x = 0.0, y = 0.0, dx = 0.0, dy = 0.0
  for steps in 1..=limit {
    (dx, dy) = (2.0 * (x * dx - y * dy) + 1.0, 2.0 * (x * dy + y * dx))
    (x, y) = (x * x - y * y + cx, 2.0 * x * y + cy)
    if x * x + y * y > escape_radius_squared { return Escape { steps, x, y, dx, dy } }
  }

  none
}

// The cardioid and the largest bulb have formulas, so their orbits needn't be followed.
pub fn is_in_main_body(x: F64, y: F64) -> Bool {
  q = (x - 0.25) * (x - 0.25) + y * y
  q * (q + x - 0.25) <= 0.25 * y * y or (x + 1.0) * (x + 1.0) + y * y <= 0.0625
}

// Estimates how far the point is from the set. It sees filaments too thin for any sample to hit.
pub fn Escape.distance(self) -> F64 {
  size_squared = @x * @x + @y * @y
  0.5 * size_squared.ln() * (size_squared / (@dx * @dx + @dy * @dy)).sqrt()
}
