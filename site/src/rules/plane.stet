// Where things are on the complex plane, and how far the view has zoomed in.
//
// Positions are whole numbers of a tiny unit. A float holds each of them exactly, so a dive can
// be steered without rounding, and it's plain how much precision is left at any depth.

pub const units_per_one = 1 << 50

// A dive can go this far from the origin, which is well clear of the set on every side.
pub const reach = 3 * units_per_one

pub type Coordinate = Int where -reach <= it <= reach

// The y axis points down the screen. The set is the same either way up.
pub data Point { x: Coordinate, y: Coordinate }

pub fn to_float(units: Int) -> F64 { F64(units) / F64(units_per_one) }

pub const ticks_per_second = 30

// The magnification doubles with each level.
pub const ticks_per_level = 75
pub const last_level = 40
pub const sea_floor = last_level * ticks_per_level

pub type Level = Int where 0 <= it <= last_level

// Depth is counted in ticks of zooming, from a view that has the whole set in it.
pub type Depth = Int where 0 <= it <= sea_floor

pub fn level_at(depth: Depth) -> Level { depth / ticks_per_level }

pub const widest_radius = 2 * units_per_one
pub const narrowest_radius = widest_radius >> last_level

pub type Radius = Int where narrowest_radius <= it <= widest_radius

// The radius at each tick of the first level. The other levels halve these.
const first_radii: List<Int> = List.filled_by(ticks_per_level, tick => {
  (F64(widest_radius) * (-F64(tick) / F64(ticks_per_level)).exp2()).to_int_clamped()
})

// Returns the radius of the circle that the player sees and is scored on.
pub fn radius_at(depth: Depth) -> Radius { first_radii[depth % ticks_per_level] >> level_at(depth) }

pub data View { center: Point, depth: Depth }

pub fn View.radius(self) -> Radius { radius_at(@depth) }
