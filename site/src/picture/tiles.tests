import ../rules/plane { Depth, Point, View }
import ../rules/replay_code

const laptop = Screen { width: 1280, height: 800 }

fn camera_at(x: Int, y: Int, depth: Depth) -> Camera {
  Camera(View { center: Point { x, y }, depth }, :clockwise)
}

test "the scored circle is 368 pixels in radius on a laptop, at any depth" (depth: Depth) {
  lens = Lens(laptop, camera_at(5000, -7000, depth))
  expect lens.screen_x(5000) == 640.0 and lens.screen_y(-7000) == 400.0
  expect lens.screen_x(5000 + plane.radius_at(depth)).is_near(1008.0, 0.3)
  expect lens.screen_y(-7000 - plane.radius_at(depth)).is_near(32.0, 0.3)
}

test "the visible tiles cover the screen, with none to spare" (center: Point, depth: Depth) {
  lens = Lens(laptop, Camera(View { center, depth }, :clockwise))
  (tiles, side) = (visible(lens, lens.level()), side_at(lens.level()))
  (first, last) = (tiles[0], tiles[tiles.size - 1])
  expect lens.screen_x(first.column * side) <= 0.1
    and lens.screen_x((first.column + 1) * side) > -0.1
  expect lens.screen_y(first.row * side) <= 0.1 and lens.screen_y((first.row + 1) * side) > -0.1
  expect lens.screen_x((last.column + 1) * side) >= 1279.9
    and lens.screen_x(last.column * side) < 1280.1
  expect lens.screen_y((last.row + 1) * side) >= 799.9 and lens.screen_y(last.row * side) < 800.1
}

test "a tile's border repeats its neighbor's edge" {
  grade = each(Grade.all)
  left = Tile { level: 40, column: -9, row: 3 }.patch(grade).across
  right = Tile { level: 40, column: -8, row: 3 }.patch(grade).across
  expect left.position(grade.pixels + 1) == right.position(1)
  expect left.position(grade.pixels) == right.position(0)
}

test "drafts of three levels come before any sharpening, starting in the middle" {
  jobs = wish_list(laptop, camera_at(100, 100, 750), true)
  expect jobs[0] == Job { tile: Tile { level: 10, column: 0, row: 0 }, grade: :draft }
  expect jobs == jobs.sorted_by(job => Int(job.grade))
  expect Set.of(jobs.filter(job => job.grade == :draft).map(job => job.tile.level)).keys()
    == [10, 11, 12]
}

test "at every depth, each tile in view is asked for, and at rest as finely as the screen shows" {
  is_moving = each(true, false)
  for depth in 0..=3000 by 15 {
    camera = camera_at(5000, -7000, depth)
    lens = Lens(laptop, camera)
    jobs = Set.of(wish_list(laptop, camera, is_moving))

    // The next layer starts to fade in 30 ticks into a level.
    grade = if is_moving and depth % 75 >= 30 { Grade.draft } else { Grade.finest }
    for level in depth / 75..=depth / 75 + if depth % 75 > 30 { 1 } else { 0 } {
      expect visible(lens, level).all(tile => jobs.has(Job { tile, grade }))
    }
  }
}

fn drifted(take camera: Camera, depth: Int) -> Camera {
  var later = camera
  while later.view.depth < depth { later = later.after_tick(false) }
  later
}

fn asks_for(jobs: [Job], camera: Camera, level: Level) -> Bool {
  visible(Lens(laptop, camera), level).all(tile => jobs.any(job => job.tile == tile))
}

test "just after a press, tiles are asked for two levels down, where the view is gliding" {
  script = replay_code.read("Kc11Ky0J9iAdBkCiCmE3EOFAFPGJGuH3ICIGJ6JCJPJjKO")
  var camera = Camera(script.site.first_view(), script.direction)
  while camera.view.depth < 1266 {
    camera = camera.after_tick(script.presses.has(camera.view.depth))
  }

  expect script.presses.last() == 1264
  expect asks_for(wish_list(laptop, camera, true), drifted(camera, 1306), 18)
}

test "after a press at any depth, both layers to come are asked for as each will first show" (
  center: Point,
  depth: Depth,
) {
  camera = Camera(View { center, depth }, :clockwise).after_tick(true)
  jobs = wish_list(laptop, camera, true)
  level = camera.view.depth / 75

  // A layer first shows 30 ticks into the level above its own.
  for next in level + 1..=min(level + 2, 40) {
    expect asks_for(jobs, drifted(camera, 75 * (next - 1) + 30), next)
  }
}

test "a small screen isn't painted more finely than it can show" {
  expect grades_for(Screen { width: 200, height: 400 }) == [:draft, :rough]
  expect grades_for(laptop) == [:draft, :rough, :fine, :finest]
}

test "every job can be painted, wherever the dive is" (
  center: Point,
  depth: Depth,
  is_moving: Bool,
) {
  for job in wish_list(laptop, Camera(View { center, depth }, :clockwise), is_moving) {
    expect job.tile.patch(job.grade).across.pitch >= patch.finest_pitch
  }
}
