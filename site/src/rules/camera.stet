// How the view moves: it zooms steadily, and glides toward the spot that the last press chose.
import json { Json }
import math { tau }
import ./plane { Coordinate, Point, View }

pub const ticks_per_turn = 64

// The pointer circles at this share of the view's radius.
pub const pointer_orbit = 0.5

// Each tick closes one part in this many of the gap between the center and the target.
const glide = 12

// The way that the pointer circles. One is the other in a mirror, which multiplies x by -1.
pub table Direction | title: Str         | mirror: F64 {
  clockwise         | "Clockwise"        | 1.0
  counterclockwise  | "Counterclockwise" | -1.0
}

pub Direction is Json

pub data Camera { view: View, target: Point, direction: Direction }

pub fn Camera.new(view: View, direction: Direction) -> Camera {
  Camera { view, target: view.center, direction }
}

// Returns how far the pointer has turned from straight up, in radians.
pub fn heading(depth: F64) -> F64 { tau * depth / F64(ticks_per_turn) }

// Returns the spot that's under the pointer.
pub fn Camera.pointer(self) -> Point {
  angle = heading(F64(@view.depth % ticks_per_turn))
  distance = pointer_orbit * F64(@view.radius())
  Point {
    x: moved(@view.center.x, @direction.mirror * distance * angle.sin()),
    y: moved(@view.center.y, -distance * angle.cos()),
  }
}

fn moved(from: Coordinate, by: F64) -> Coordinate {
  (F64(from) + by).round().to_int_clamped(-plane.reach, plane.reach)
}

// Returns the view one tick later. A press on this tick doesn't change it, so the page can draw the
// moments in between without a jump.
pub fn Camera.next_view(self) -> View {
  center = Point { x: toward(@view.center.x, @target.x), y: toward(@view.center.y, @target.y) }
  View { center, depth: min(@view.depth + 1, plane.sea_floor) }
}

fn toward(from: Coordinate, to: Coordinate) -> Coordinate {
  // The view never overshoots its target, or backs away from it.
  claim min(from, to) <= result <= max(from, to)

  // It closes a twelfth of the gap, to within a unit.
  claim (12 * (result - from) - (to - from)).abs() < 12

  from + (to - from) / glide
}

pub fn Camera.after_tick(self, is_pressed: Bool) -> Camera {
  claim result.target == if is_pressed { @pointer() } else { @target }
  claim result.direction == @direction
  claim result.view.depth == min(@view.depth + 1, plane.sea_floor)
  claim result.view.center.x == toward(@view.center.x, @target.x)
  claim result.view.center.y == toward(@view.center.y, @target.y)

  Camera { ..self, view: @next_view(), target: if is_pressed { @pointer() } else { @target } }
}
