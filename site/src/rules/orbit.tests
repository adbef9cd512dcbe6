import math { tau }

test "well-known points of the set are black" {
  for (x, y) in [(0.0, 0.0), (-1.0, 0.0), (-2.0, 0.0), (0.0, 1.0), (-0.12, 0.75), (-1.755, 0.0)] {
    expect escape(x, y, 1000) is none
  }
}

test "the orbit of 1 goes 1, 2, 5, 26, 677" {
  expect escape(1.0, 0.0, 5) == Orbit { steps: 5, x: 677.0, y: 0.0, dx: 6813.0, dy: 0.0 }
  expect escape(1.0, 0.0, 4) is none
}

test "the distance from the tip of the needle is right to a factor of two" {
  gap = 10.0.powi(-each(2..12))
  found = escape(-2.0 - gap, 0.0, 1000) else panic("the point is outside the set")
  expect gap <= found.distance() <= 2.1 * gap
}

test "the shortcut takes in no point that would escape" {
  for column in -150..50 {
    for row in -80..80 {
      (cx, cy) = (F64(column) / 100.0, F64(row) / 100.0)
      if not is_in_main_body(cx, cy) { continue }
      var x = 0.0, y = 0.0
      for _ in 0..200 { (x, y) = (x * x - y * y + cx, 2.0 * x * y + cy) }
      expect x * x + y * y <= 4.0
    }
  }
}

// The cardioid is u/2 - u²/4 for each u in the unit disk, and the bulb is -1 + u/4.
test "the shortcut ends within a millionth of the cardioid's edge, and of the bulb's" {
  (size, is_inside) = each((0.999_999, true), (1.000_001, false))
  for step in 0..100 {
    angle = tau * (F64(step) + 0.5) / 100.0
    (u, v) = (size * angle.cos(), size * angle.sin())
    expect is_in_main_body(u / 2.0 - (u * u - v * v) / 4.0, v / 2.0 - u * v / 2.0) == is_inside
    expect is_in_main_body(-1.0 + u / 4.0, v / 4.0) == is_inside
  }
}

test "a row of points gets the same answers as each point alone" (left: i8, row: i8, count: u8) {
  xs = List.filled_by(count % 16, i => F64(left) / 64.0 + F64(i) / 50.0)
  y = F64(row) / 100.0
  expect escapes(xs, y, 300) == xs.map(x => escape(x, y, 300))
}

test "so does a row deep in Seahorse Valley" {
  xs = List.filled_by(101, i => -0.74364388703 + F64(i) * 1e-10)
  expect escapes(xs, 0.1318259042, 1500) == xs.map(x => escape(x, 0.1318259042, 1500))
}
