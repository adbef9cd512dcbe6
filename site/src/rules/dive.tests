import ./plane { Point }

// Returns a dive with full air that has got to this place.
fn dive_at(x: Int, y: Int, depth: Int) -> Dive {
  Dive {
    ..Dive(:island, :clockwise),
    camera: Camera(View { center: Point { x, y }, depth }, :clockwise),
  }
}

fn drift(take start: Dive) -> Dive {
  var dive = start
  while dive.ending() is none { dive = dive.after_tick(false) }
  dive
}

test "every site starts on a rich view" {
  dive = Dive(each(Site.all), :clockwise)
  expect tally.is_rich(dive.survey.share(:shore), dive.level())
}

test "nobody reaches the sea floor without steering" {
  expect drift(Dive(each(Site.all), :clockwise)).ending() != :sea_floor
}

test "blank water empties the air in 28 surveys" {
  dive = drift(dive_at(plane.units_per_one, plane.units_per_one, 750))
  expect (dive.ending(), dive.depth(), dive.tally.score) == (some(:lost_at_sea), 890, 0)
}

test "so does solid black" {
  dive = drift(dive_at(0, 0, 750))
  expect (dive.ending(), dive.depth(), dive.tally.score) == (some(:swallowed), 890, 0)
}

test "a dive with air left ends at the sea floor" {
  dive = drift(dive_at(0, 0, 2990))
  expect (dive.ending(), dive.depth()) == (some(:sea_floor), 3000)
}

test "the score changes on every fifth tick, by what that tick's view holds" {
  var dive = Dive(:seahorses, :clockwise)
  for _ in 0..4 { dive = dive.after_tick(false) }
  expect dive.tally.score == 0
  dive = dive.after_tick(false)
  expect dive.tally.score == 2 * Survey.of(dive.camera.view).share(:shore)
  expect dive.sights.map(sight => sight.view.depth) == [600, 605]
}
