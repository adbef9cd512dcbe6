// Measures how much coastline a view has. The grid is fixed to the view's circle, and nothing here
// knows about a screen or a clock.
import ./orbit
import ./plane { Coordinate, View }

pub const cells_across = 24

pub type Terrain = water | shore | black

// A cell's middle is given in half cells from the center, so both numbers are odd.
pub data Cell { x: Int, y: Int }

pub const cells: List<Cell> = cells_in_circle()

fn cells_in_circle() -> List<Cell> {
  var found = List<Cell>()
  for y in 1 - cells_across..cells_across by 2 {
    for x in 1 - cells_across..cells_across by 2 {
      if x * x + y * y <= cells_across * cells_across { found.push(Cell { x, y }) }
    }
  }

  found
}

// What was found in each of `cells`, in their order.
pub data Survey { terrain: List<Terrain> }

pub fn Survey.of(view: View) -> Survey {
  claim result.terrain.size == 448
  claim every i, cell in cells {
    (result.terrain[i] == :black) == orbit.is_black(
      position(view.center.x, cell.x, view),
      position(view.center.y, cell.y, view),
      view.depth / 75,
    )
  }

  Survey { terrain: cells.map(cell => terrain_at(view, cell)) }
}

// Where a cell's middle is along one axis. The view's radius is 24 half cells.
pub spec fn position(center: Coordinate, half_cells: Int, view: View) -> F64 {
  plane.to_float(center) + F64(half_cells) * (plane.to_float(view.radius()) / 24.0)
}

// A cell is shore if the edge of the set comes within about an eighth of a cell of its middle. On
// screen, that's the bright shallows and all inside them.
fn terrain_at(view: View, cell: Cell) -> Terrain {
  half_cell = plane.to_float(view.radius()) / F64(cells_across)
  x = plane.to_float(view.center.x) + F64(cell.x) * half_cell
  y = plane.to_float(view.center.y) + F64(cell.y) * half_cell
  escape = orbit.escape(x, y, orbit.step_limit(plane.level_at(view.depth))) else return :black
  if escape.distance() > half_cell / 4.0 { :water } else { :shore }
}

pub type Percent = Int where 0 <= it <= 100

pub fn Survey.share(self, kind: Terrain) -> Percent {
  // It's a percentage, rounded down.
  spec hundredths = 100 * @terrain.count(found => found == kind)
  claim if @terrain.size > 0 { 0 <= hundredths - result * @terrain.size < @terrain.size }

  if @terrain.is_empty() { return 0 }
  100 * @terrain.count(found => found == kind) / @terrain.size
}

pub fn Survey.is_mostly_black(self) -> Bool { @share(:black) > @share(:water) }
