// The places where a dive can begin.
import ./plane { Point, View }

pub table Site | title: Str        | blurb: Str                  | x: F64  | y: F64  | depth: Int {
  island       | "The Island"      | "Start from the whole set." | -0.7    | 0.0     | 50
  seahorses    | "Seahorse Valley" | "Lush and forgiving."       | -0.7455 | 0.1135  | 600
  elephants    | "Elephant Bay"    | "Trunks that curl forever." | 0.2865  | -0.0125 | 675
  lightning    | "Lightning Point" | "Hairlines in open water."  | -0.1    | -0.93   | 330
}

pub fn Site.first_view(self) -> View {
  View { center: Point { x: to_units(@x), y: to_units(@y) }, depth: @depth }
}

fn to_units(position: F64) -> Int {
  (position * F64(plane.units_per_one)).to_int_clamped(-plane.reach, plane.reach)
}
