// A dive together with the presses that made it. The claim on the type is what makes a replay code
// trustworthy: the dive is always just what those presses give, whatever else has happened.
import ./dive { Dive }
import ./plane { Depth }
import ./recording { Recording }
import ./sites { Site }

pub type Playthrough {
  pub readonly site: Site,
  pub readonly presses: List<Depth>,
  pub readonly dive: Dive,
}
  claim recording.is_in_order(@site, @presses, @dive.depth())
  claim @dive == played(@site, @presses, @dive.depth())

// The dive that comes of pressing on just these ticks, down to this depth.
spec fn played(site: Site, presses: [Depth], depth: Int) -> Dive {
  decreases max(depth, 0)

  if depth <= site.depth { return Dive(site) }
  played(site, presses, depth - 1).after_tick(presses.any(press => press == depth - 1))
}

pub fn Playthrough.new(site: Site) -> Playthrough {
  Playthrough { site, presses: [], dive: Dive(site) }
}

pub fn Playthrough.tick(edit self, is_pressed: Bool) {
  require @dive.ending() is none
  claim @site == old @site and @dive.depth() == old @dive.depth() + 1
  claim @presses == if is_pressed { old @presses + [old @dive.depth()] } else { old @presses }

  if is_pressed { @presses.push(@dive.depth()) }
  @dive = @dive.after_tick(is_pressed)
}

pub fn Playthrough.recording(self) -> Recording {
  Recording { site: @site, presses: @presses, end: @dive.depth() }
}
