// One dive, a tick at a time. All that goes in is the site, the way that the pointer turns, and
// whether each tick had a press.
import ./camera { Camera, Direction }
import ./plane { View }
import ./sites { Site }
import ./survey { Percent, Survey }
import ./tally { Score, Tally }

pub const ticks_per_survey = 5

pub type Ending = sea_floor | lost_at_sea | swallowed

// A view that was surveyed on the way down, and the score that it left.
pub data Sight { view: View, shore: Percent, score: Score }

pub data Dive { camera: Camera, survey: Survey, tally: Tally, sights: List<Sight> }

pub fn Dive.new(site: Site, direction: Direction) -> Dive {
  claim result.tally == Tally { score: 0, air: 1000 } and result.depth() == site.depth
  claim result.camera.direction == direction

  view = site.first_view()
  survey = Survey.of(view)
  Dive {
    camera: Camera(view, direction),
    survey,
    tally: Tally {},
    sights: [Sight { view, shore: survey.share(:shore), score: 0 }],
  }
}

pub fn Dive.depth(self) -> plane.Depth { @camera.view.depth }

pub fn Dive.level(self) -> plane.Level {
  claim result == @camera.view.depth / 75

  plane.level_at(@depth())
}

// Returns none while the dive can go on.
pub fn Dive.ending(self) -> Ending? {
  claim (result is none) == (@depth() < 40 * 75 and @tally.air > 0)
  claim (result == :sea_floor) == (@depth() == 40 * 75)

  if @depth() == plane.sea_floor { return :sea_floor }
  if @tally.air > 0 { return none }
  if @survey.is_mostly_black() { :swallowed } else { :lost_at_sea }
}

// A dive that has ended stays as it is.
pub fn Dive.after_tick(take self, is_pressed: Bool) -> Dive {
  claim if @ending() is none { result.depth() == @depth() + 1 } else { result == self }

  // A press sets the target to the pointer's spot, and nothing else moves it.
  spec is_steered = is_pressed and (old @ending()) is none
  claim result.camera.target == if is_steered { @camera.pointer() } else { @camera.target }
  claim if @ending() is none { result.camera == @camera.after_tick(is_pressed) }

  // The score and the air change only by a survey of the new view, on every fifth tick.
  claim if @ending() is none and result.depth() % 5 == 0 {
    result.tally == @tally.after(Survey.of(result.camera.view).share(:shore), result.level())
  } else {
    result.tally == @tally
  }

  // The sonar has that same survey, and the postcards and the chart are made from the views
  // surveyed.
  claim if @ending() is none and result.depth() % 5 == 0 {
    sight = Sight {
      view: result.camera.view,
      shore: result.survey.share(:shore),
      score: result.tally.score,
    }

    result.survey == Survey.of(result.camera.view) and result.sights == @sights + [sight]
  } else {
    result.survey == @survey and result.sights == @sights
  }

  if @ending() is not none { return self }
  var next = self
  next.camera = next.camera.after_tick(is_pressed)
  if next.depth() % ticks_per_survey == 0 { next.take_survey() }
  next
}

fn Dive.take_survey(edit self) {
  @survey = Survey.of(@camera.view)
  shore = @survey.share(:shore)
  @tally = @tally.after(shore, @level())
  @sights.push(Sight { view: @camera.view, shore, score: @tally.score })
}
