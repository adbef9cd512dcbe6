// The picture is a pyramid of square tiles, like a map's, with one layer for each level. A tile is
// painted roughly at first and then more finely, so a slow device loses sharpness but never time.
import ../rules/camera { Camera }
import ../rules/plane { Level }
import ./lens { Lens, Screen }
import ./patch { Axis, Patch }

pub data Tile { level: Level, column: Int, row: Int }
  where is_in_reach(level, column) and is_in_reach(level, row)

fn is_in_reach(level: Level, index: Int) -> Bool { -(7 << level) <= index < (7 << level) }

// A tile is half as wide as the view's radius at the top of its level.
pub fn side_at(level: Level) -> Int { plane.units_per_one >> level }

// Tiles reach this far from the origin, which covers a very wide screen.
const extent = 7 * plane.units_per_one

pub table Grade | pixels: Int {
  draft         | 32
  rough         | 64
  fine          | 128
  finest        | 256
}

// Each tile has a border of one extra pixel, so that it blends into its neighbors with no seam.
pub fn Tile.patch(self, grade: Grade) -> Patch {
  // Even at the sea floor, the pixels are far enough apart for an Axis to accept them.
  claim never panics
  claim result.level == @level
  claim covers(result.across, @level, @column, grade) and covers(result.down, @level, @row, grade)

  Patch { across: axis(@level, @column, grade), down: axis(@level, @row, grade), level: @level }
}

// Whether the pixels inside the border divide the tile evenly, with a sample in the middle of each.
spec fn covers(line: Axis, level: Level, index: Int, grade: Grade) -> Bool {
  side = plane.units_per_one >> level
  line.pixels == grade.pixels + 2
    and line.pitch * grade.pixels == side
    and 2 * (line.first + line.pitch - index * side) == line.pitch
}

fn axis(level: Level, index: Int, grade: Grade) -> Axis {
  pitch = side_at(level) / grade.pixels
  Axis { first: index * side_at(level) - pitch / 2, pitch, pixels: grade.pixels + 2 }
}

// Returns the tiles of a level that can be seen through the lens.
pub fn visible(lens: Lens, level: Level) -> List<Tile> {
  (left, right) = span(lens.x, F64(lens.screen.width) / lens.pixels_per_unit, level)
  (top, bottom) = span(lens.y, F64(lens.screen.height) / lens.pixels_per_unit, level)
  var found = List<Tile>()
  for row in top..=bottom {
    for column in left..=right { found.push(Tile { level, column, row }) }
  }

  found
}

fn span(middle: F64, size: F64, level: Level) -> (Int, Int) {
  side = F64(side_at(level))
  limit = extent / side_at(level)
  first = ((middle - size / 2.0) / side).floor().to_int_clamped(-limit, limit - 1)
  last = ((middle + size / 2.0) / side).floor().to_int_clamped(-limit, limit - 1)
  (first, last)
}

// The next level's layer starts to fade in this far through a level.
const fade_start = 0.4

// Returns how strongly the next level's layer is drawn over the lens's own, from 0 to 1.
pub fn next_layer_opacity(lens: Lens) -> F64 {
  ((lens.through_level() - fade_start) / (1.0 - fade_start)).clamp(0.0, 1.0)
}

pub data Job { tile: Tile, grade: Grade }

// Lists all that's worth painting for this camera, with the most urgent first.
pub fn wish_list(screen: Screen, camera: Camera, is_moving: Bool) -> List<Job> {
  if is_moving { wishes_in_motion(screen, camera) } else { wishes_at_rest(Lens(screen, camera)) }
}

fn wishes_at_rest(lens: Lens) -> List<Job> {
  var jobs = List<Job>()
  for grade in grades_for(lens.screen) {
    jobs.append(jobs_for(lens, lens.level(), grade))
    if grade == :draft or next_layer_opacity(lens) > 0.0 {
      jobs.append(jobs_for(lens, lens.level() + 1, grade))
    }
  }

  jobs
}

fn wishes_in_motion(screen: Screen, camera: Camera) -> List<Job> {
  now = Lens(screen, camera)
  level = now.level()
  next_appears = Lens(screen, forecast(camera, F64(level) + fade_start))
  next_takes_over = Lens(screen, forecast(camera, F64(level) + 1.0))
  third_appears = Lens(screen, forecast(camera, F64(level) + 1.0 + fade_start))

  var jobs = jobs_for(now, level, :draft)
  jobs.append(jobs_for(next_appears, level + 1, :draft))
  jobs.append(jobs_for(third_appears, level + 2, :draft))

  // A layer that's fading out isn't worth sharpening, and nor is the rim of one that's fading in.
  for grade in grades_for(screen) {
    if grade == :draft { continue }
    if next_layer_opacity(now) == 0.0 { jobs.append(jobs_for(now, level, grade)) }
    jobs.append(
      jobs_for(if grade == :rough { next_appears } else { next_takes_over }, level + 1, grade)
    )
  }

  jobs
}

// Stops at the first grade that's as sharp as the screen.
fn grades_for(screen: Screen) -> List<Grade> {
  Grade.all.filter(grade => grade == :draft or F64(grade.pixels) < screen.radius())
}

// Returns where the camera will be after this many levels, if there are no more presses.
fn forecast(camera: Camera, levels: F64) -> Camera {
  depth = (levels * F64(plane.ticks_per_level)).to_int_clamped(0, plane.sea_floor)
  var later = camera
  while later.view.depth < depth { later = later.after_tick(false) }
  later
}

// The middle of the screen comes first, since that's where the player is looking.
fn jobs_for(lens: Lens, level: Int, grade: Grade) -> List<Job> {
  if level > plane.last_level { return [] }
  side = F64(side_at(level))
  tiles = visible(lens, level).sorted_by(tile => {
    (x, y) = (F64(tile.column) + 0.5 - lens.x / side, F64(tile.row) + 0.5 - lens.y / side)
    (4.0 * (x * x + y * y)).to_int_clamped()
  })

  tiles.map(tile => Job { tile, grade })
}
