// The Mandelbrot set itself. A point c is in the set if z → z² + c never runs away from zero.
import ./plane { Level }

// An orbit is followed well past the circle of radius 2, which makes distances more accurate.
pub const escape_radius_squared = 10_000.0

// A point that's still in orbit after this many steps is black, both on screen and for the score.
pub fn step_limit(level: Level) -> Int { 200 + 60 * level }

// An orbit after some steps: z, and its derivative with respect to c.
pub data Orbit { steps: Int = 0, x: F64 = 0.0, y: F64 = 0.0, dx: F64 = 0.0, dy: F64 = 0.0 }

// Where an orbit ends up, taken one step at a time. The loops below are proved to agree with it.
spec fn fate(z: Orbit, cx: F64, cy: F64, limit: Int) -> Orbit? {
  require limit <= Int.max_value()
  claim if result is some(orbit) { orbit.steps >= z.steps }
  decreases max(limit - z.steps, 0)

  if not (z.x * z.x + z.y * z.y <= escape_radius_squared) { return z }
  if z.steps >= limit { return none }
  fate(stepped(z, cx, cy), cx, cy, limit)
}

spec fn stepped(z: Orbit, cx: F64, cy: F64) -> Orbit {
  require z.steps < Int.max_value()

  Orbit {
    steps: z.steps + 1,
    x: z.x * z.x - z.y * z.y + cx,
    y: 2.0 * z.x * z.y + cy,
    dx: 2.0 * (z.x * z.dx - z.y * z.dy) + 1.0,
    dy: 2.0 * (z.x * z.dy + z.y * z.dx),
  }
}

// What the picture and the survey both have to mean by black. The limit is written out again here,
// so that neither can drift from it.
pub spec fn is_black(cx: F64, cy: F64, level: Level) -> Bool {
  is_in_main_body(cx, cy) or fate(Orbit {}, cx, cy, 200 + 60 * level) is none
}

// One orbit settles what's black at every shallower level too.
pub proof fn is_black_if_late(cx: F64, cy: F64, level: Level, shallower: Level) {
  require shallower <= level
  claim is_black(cx, cy, shallower) == match escape(cx, cy, step_limit(level)) {
    some(orbit) => orbit.steps > step_limit(shallower)
    none => true
  }

  fewer_steps(Orbit {}, cx, cy, step_limit(shallower), step_limit(level))
}

proof fn fewer_steps(z: Orbit, cx: F64, cy: F64, fewer: Int, more: Int) {
  require z.steps <= fewer <= more <= Int.max_value()
  claim (fate(z, cx, cy, fewer) is none) == match fate(z, cx, cy, more) {
    some(orbit) => orbit.steps > fewer
    none => true
  }

  decreases fewer - z.steps

  if z.steps < fewer { fewer_steps(stepped(z, cx, cy), cx, cy, fewer, more) }
}

// Returns the orbit as it escaped, or none for a point that's black.
pub fn escape(cx: F64, cy: F64, limit: Int) -> Orbit? { follow(Orbit {}, cx, cy, limit) }

fn follow(from: Orbit, cx: F64, cy: F64, limit: Int) -> Orbit? {
  claim identical(result, if is_in_main_body(cx, cy) { none } else { fate(from, cx, cy, limit) })

  if is_in_main_body(cx, cy) { return none }

  var steps = from.steps, x = from.x, y = from.y, dx = from.dx, dy = from.dy
  while x * x + y * y <= escape_radius_squared {
    invariant identical(
      fate(Orbit { steps, x, y, dx, dy }, cx, cy, limit),
      fate(from, cx, cy, limit),
    )

    if steps >= limit { return none }
    (dx, dy) = (2.0 * (x * dx - y * dy) + 1.0, 2.0 * (x * dy + y * dx))
    (x, y) = (x * x - y * y + cx, 2.0 * x * y + cy)
    steps += 1
  }

  Orbit { steps, x, y, dx, dy }
}

const lanes = 4

// Gives the same answers as `escape` for a row of points, but faster. Neighbors last about equally
// long, so they run side by side until one escapes, and then each is finished by itself.
pub fn escapes(xs: [F64], cy: F64, limit: Int) -> List<Orbit?> {
  claim result.size == xs.size
  claim every i, cx in xs { identical(result[i], escape(cx, cy, limit)) }

  var found = List<Orbit?>()
  for group in xs.chunks(lanes) {
    invariant every i, orbit in found { identical(orbit, escape(xs[i], cy, limit)) }

    is_shared = group.size == lanes and not is_in_main_body(group[0], cy)
    starts = if is_shared { follow_together(group, cy, limit) } else { [Orbit {}; lanes] }
    prove every i, cx in group { identical(cx, xs[found.size + i]) }
    for i, cx in group { found.push(follow(starts[i], cx, cy, limit)) }
  }

  found
}

simd fn follow_together(group: [F64], cy: F64, limit: Int) -> [Orbit; lanes] {
  require group.size == lanes
  claim every k in 0..lanes {
    identical(fate(result[k], group[k], cy, limit), fate(Orbit {}, group[k], cy, limit))
  }

  var cx = [0.0; lanes], x = [0.0; lanes], y = [0.0; lanes], dx = [0.0; lanes], dy = [0.0; lanes]
  var size = [0.0; lanes], steps = 0
  for k in 0..lanes { cx[k] = group[k] }
  prove every k in 0..lanes { identical(cx[k], group[k]) }
  while steps < limit and size[0] + size[1] + size[2] + size[3] <= escape_radius_squared {
    invariant every k in 0..lanes {
      identical(size[k], x[k] * x[k] + y[k] * y[k])
        and identical(
          fate(Orbit { steps, x: x[k], y: y[k], dx: dx[k], dy: dy[k] }, group[k], cy, limit),
          fate(Orbit {}, group[k], cy, limit),
        )
    }

    prove every k in 0..lanes { size[k] <= escape_radius_squared }
    for k in 0..lanes {
      (dx[k], dy[k]) =
        (2.0 * (x[k] * dx[k] - y[k] * dy[k]) + 1.0, 2.0 * (x[k] * dy[k] + y[k] * dx[k]))
      (x[k], y[k]) = (x[k] * x[k] - y[k] * y[k] + cx[k], 2.0 * x[k] * y[k] + cy)
      size[k] = x[k] * x[k] + y[k] * y[k]
    }

    steps += 1
  }

  var orbits = [Orbit {}; lanes]
  for k in 0..lanes {
    orbits[k] = Orbit { steps, x: x[k], y: y[k], dx: dx[k], dy: dy[k] }
  }

  orbits
}

// The cardioid and the largest bulb have formulas, so their orbits needn't be followed.
pub fn is_in_main_body(x: F64, y: F64) -> Bool {
  q = (x - 0.25) * (x - 0.25) + y * y
  q * (q + x - 0.25) <= 0.25 * y * y or (x + 1.0) * (x + 1.0) + y * y <= 0.0625
}

// Estimates how far an escaped point is from the set. It sees filaments too thin for any sample to
// hit.
pub fn Orbit.distance(self) -> F64 {
  size_squared = @x * @x + @y * @y
  0.5 * size_squared.ln() * (size_squared / (@dx * @dx + @dy * @dy)).sqrt()
}
