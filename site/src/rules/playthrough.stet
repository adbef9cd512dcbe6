// A dive together with the presses that made it. The claim on the type is what makes a replay code
// trustworthy: the dive is always just what those presses give, whatever else has happened.
import ./camera { Direction }
import ./dive { Dive }
import ./plane { Depth }
import ./recording { Recording }
import ./sites { Site }

pub type Playthrough {
  pub readonly site: Site,
  pub readonly presses: List<Depth>,
  pub readonly dive: Dive,
}
  claim recording.is_in_order(@site, @presses, @dive.depth())
  claim @dive == played(@site, @dive.camera.direction, @presses, @dive.depth())

// The dive that comes of pressing on just these ticks, down to this depth.
spec fn played(site: Site, direction: Direction, presses: [Depth], depth: Int) -> Dive {
  decreases max(depth, 0)

  if depth <= site.depth { return Dive(site, direction) }
  played(site, direction, presses, depth - 1).after_tick(presses.any(press => press == depth - 1))
}

pub fn Playthrough.new(site: Site, direction: Direction) -> Playthrough {
  claim result.site == site and result.dive.camera.direction == direction

  Playthrough { site, presses: [], dive: Dive(site, direction) }
}

pub fn Playthrough.tick(edit self, is_pressed: Bool) {
  require @dive.ending() is none
  claim @site == old @site and @dive.depth() == old @dive.depth() + 1
  claim @dive.camera.direction == old @dive.camera.direction
  claim @presses == if is_pressed { old @presses + [old @dive.depth()] } else { old @presses }

  if is_pressed { @presses.push(@dive.depth()) }
  @dive = @dive.after_tick(is_pressed)
}

pub fn Playthrough.recording(self) -> Recording {
  // The recording says the way that the pointer turns.
  claim result.direction == @dive.camera.direction

  Recording {
    site: @site,
    direction: @dive.camera.direction,
    presses: @presses,
    end: @dive.depth(),
  }
}

// Whether this is the start of the recorded dive, or the whole of it, with no press missed.
pub spec fn Playthrough.follows(self, script: Recording) -> Bool {
  @site == script.site
    and @dive.camera.direction == script.direction
    and @dive.depth() <= script.end
    and @presses.is_prefix_of(script.presses)
    and every i in @presses.size..script.presses.size { script.presses[i] >= @dive.depth() }
}

// A replay that has run to its end has the same presses, view, score and air as the original.
pub proof fn replays_exactly(original: Playthrough, replay: Playthrough) {
  require replay.follows(original.recording())
  require replay.dive.depth() == original.dive.depth() or replay.dive.ending() is not none
  claim replay == original

  (site, direction) = (original.site, original.dive.camera.direction)
  later_presses_change_nothing(
    site,
    direction,
    replay.presses,
    original.presses,
    replay.dive.depth(),
  )
  if replay.dive.ending() is not none {
    stays_ended(site, direction, original.presses, replay.dive.depth(), original.dive.depth())
  }
}

// Two plays of one recording are the same at each depth, and neither goes past the other's end.
pub proof fn keep_in_step(script: Recording, one: Playthrough, other: Playthrough) {
  require one.follows(script), other.follows(script)
  require one.dive.depth() >= other.dive.depth() or one.dive.ending() is not none
  require other.dive.depth() >= one.dive.depth() or other.dive.ending() is not none
  claim one == other

  if one.dive.depth() <= other.dive.depth() {
    prove one.follows(other.recording())
    replays_exactly(other, one)
  } else {
    prove other.follows(one.recording())
    replays_exactly(one, other)
  }
}

proof fn later_presses_change_nothing(
  site: Site,
  direction: Direction,
  early: [Depth],
  all: [Depth],
  depth: Int,
) {
  require early.is_prefix_of(all), every i in early.size..all.size { all[i] >= depth }
  claim played(site, direction, early, depth) == played(site, direction, all, depth)
  decreases max(depth, 0)

  if depth > site.depth {
    later_presses_change_nothing(site, direction, early, all, depth - 1)
  }
}

proof fn stays_ended(site: Site, direction: Direction, presses: [Depth], from: Int, to: Int) {
  require site.depth <= from <= to, played(site, direction, presses, from).ending() is not none
  claim played(site, direction, presses, to) == played(site, direction, presses, from)
  decreases to - from

  if from < to { stays_ended(site, direction, presses, from, to - 1) }
}
