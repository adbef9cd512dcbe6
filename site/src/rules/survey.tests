import ./plane { Point }

fn survey_at(x: F64, y: F64, level: Int) -> Survey {
  scale = F64(plane.units_per_one)
  center = Point { x: (x * scale).to_int_clamped(), y: (y * scale).to_int_clamped() }
  Survey.of(View { center, depth: level * plane.ticks_per_level })
}

test "the grid has 448 cells, evenly placed round the center" {
  expect cells.size == 448
  expect cells.all(cell => cells.has(Cell { x: -cell.y, y: cell.x }))
}

test "open water and the inside of the set have no shore" {
  expect survey_at(1.0, 1.0, 5).share(:water) == 100
  expect survey_at(-0.2, 0.0, 5).share(:black) == 100
}

test "a hairline counts as a little shore, though no sample lands on it" {
  filament = survey_at(0.0, 1.0, 15)
  expect filament.share(:black) == 0
  expect 2 <= filament.share(:shore) <= 10
}

test "a spiral in Seahorse Valley is rich" {
  expect survey_at(-0.74529, 0.11307, 13).share(:shore) == 45
}

test "shares are rounded down" {
  survey = Survey { terrain: [:shore, :water, :water] }
  expect (survey.share(:shore), survey.share(:water), survey.share(:black)) == (33, 66, 0)
}
