fn camera_at(depth: Int, direction: Direction) -> Camera {
  Camera(View { center: Point { x: 0, y: 0 }, depth }, direction)
}

test "the pointer starts at the top and goes clockwise, at half the radius" {
  expect camera_at(0, :clockwise).pointer() == Point { x: 0, y: -plane.units_per_one }
  for (depth, x, y) in [(2560, 0, -1), (2576, 1, 0), (2592, 0, 1), (2608, -1, 0)] {
    half = plane.radius_at(depth) / 2
    pointer = camera_at(depth, :clockwise).pointer()
    expect (pointer.x - x * half).abs() <= 1 and (pointer.y - y * half).abs() <= 1
  }
}

test "counterclockwise, it's left at 336, below at 352, right at 368 and above at 384" {
  (depth, x, y) = each((336, -1, 0), (352, 0, 1), (368, 1, 0), (384, 0, -1))
  half = plane.radius_at(depth) / 2
  pointer = camera_at(depth, :counterclockwise).pointer()
  expect (pointer.x - x * half).abs() <= 1 and (pointer.y - y * half).abs() <= 1
}

test "at every depth, one pointer is just the other in a left-to-right mirror" {
  for depth in 0..=plane.sea_floor {
    pointer = camera_at(depth, :clockwise).pointer()
    mirrored = camera_at(depth, :counterclockwise).pointer()
    expect mirrored == Point { x: -pointer.x, y: pointer.y }
  }
}

test "without a press the view zooms straight in" {
  var camera = camera_at(10, :clockwise)
  for _ in 0..100 { camera = camera.after_tick(false) }
  expect camera.view == View { center: Point { x: 0, y: 0 }, depth: 110 }
}

test "two seconds after a press, the spot that was under the pointer is in the middle" {
  var camera = camera_at(each(0, 17, 1000, 2930), each(Direction.all))
  spot = camera.pointer()
  camera = camera.after_tick(true)
  for _ in 0..60 { camera = camera.after_tick(false) }
  gap = F64(camera.view.center.x - spot.x).hypot(F64(camera.view.center.y - spot.y))
  expect gap < 0.01 * F64(camera.view.radius())
}

test "the pointer stops at the edge of the plane" {
  camera = Camera(View { center: Point { x: plane.reach, y: 0 }, depth: 16 }, :clockwise)
  expect camera.pointer().x == plane.reach
}
