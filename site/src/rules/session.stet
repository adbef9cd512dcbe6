// Plays a dive or a replay against the clock. Time decides only how many ticks have been run, and
// never what happens in one.
import ./camera { Direction }
import ./dive { Dive }
import ./plane
import ./playthrough { Playthrough }
import ./recording { Recording }
import ./sites { Site }

const tick_ms = 1000.0 / F64(plane.ticks_per_second)

// After a longer gap between frames, the dive slows down so that the player isn't left behind.
const longest_frame_ms = 250.0

type Pilot = player(is_pressing: Bool) | replay(script: Recording) | surfaced

pub type Session { pub readonly playthrough: Playthrough, pilot: Pilot, spare_ms: F64 = 0.0 }
  // A replay has made just the presses that its script has, so far.
  claim if @pilot is :replay(script) { @playthrough.follows(script) }

pub fn Session.play(site: Site, direction: Direction) -> Session {
  claim result.playthrough == Playthrough(site, direction) and result.pilot == :player(false)

  Session { playthrough: Playthrough(site, direction), pilot: :player(false) }
}

pub fn Session.replay(script: Recording) -> Session {
  claim result.playthrough == Playthrough(script.site, script.direction)
  claim result.pilot == :replay(script)

  Session { playthrough: Playthrough(script.site, script.direction), pilot: :replay(script) }
}

pub fn Session.dive(self) -> read Dive { @playthrough.dive }

pub fn Session.is_replay(self) -> Bool { @pilot is :replay(_) }

// Returns the whole recording that's being replayed, however little of it has been played.
pub fn Session.script(self) -> Recording? {
  if @pilot is :replay(script) { script } else { none }
}

pub fn Session.is_over(self) -> Bool {
  // Nothing but the air, the sea floor or surfacing ends a player's dive.
  claim if @pilot is :player(_) {
    result == (@dive().tally.air == 0 or @dive().depth() == 3000)
  }

  if @dive().ending() is not none { return true }
  match @pilot {
    :player(_) => false
    :replay(script) => @dive().depth() >= script.end
    :surfaced => true
  }
}

// The press lands on the next tick to run. A replay takes no notice.
pub fn Session.press(edit self) {
  spec next_pilot = if old @pilot is :player(_) { Pilot.player(true) } else { old @pilot }
  claim identical(self, Session { ..old self, pilot: next_pilot })

  if @pilot is :player(_) { @pilot = :player(true) }
}

// Ends the player's dive where it is.
pub fn Session.surface(edit self) {
  spec next_pilot = if old @pilot is :player(_) { Pilot.surfaced } else { old @pilot }
  claim identical(self, Session { ..old self, pilot: next_pilot })

  if @pilot is :player(_) { @pilot = :surfaced }
}

// What running any number of ticks does. A press that was waiting lands on the first of them, and
// the player's dive gets no other. A replay stays a replay of the same script, and the pointer
// never changes direction.
spec fn Session.has_run_on(self, from: Session) -> Bool {
  (start, presses) = (from.dive().depth(), from.playthrough.presses)
  if @dive().depth() <= start {
    return @playthrough == from.playthrough and @pilot == from.pilot
  }

  @playthrough.site == from.playthrough.site
    and @dive().camera.direction == from.dive().camera.direction
    and match from.pilot {
      :player(true) => @pilot == :player(false) and @playthrough.presses == presses + [start]
      :player(false) => @pilot == :player(false) and @playthrough.presses == presses
      :replay(_) => @pilot == from.pilot
      :surfaced => false
    }
}

pub fn Session.advance(edit self, elapsed_ms: F64) {
  claim @has_run_on(old self)

  // So every moment of a player's dive is on the way to the recording that's made at its end.
  claim every script: Recording {
    if not @is_replay() and @playthrough.follows(script) { (old @playthrough).follows(script) }
  }

  @spare_ms += elapsed_ms.clamp(0.0, longest_frame_ms)
  while @spare_ms >= tick_ms and not @is_over() {
    @spare_ms -= tick_ms
    @tick()
  }
}

pub fn Session.skip_to_end(edit self) {
  claim @is_over() and @has_run_on(old self)

  while not @is_over() { @tick() }
}

// Runs on to this depth, unless it ends sooner.
pub fn Session.run_to(edit self, depth: Int) {
  claim @has_run_on(old self) and @dive().depth() <= max(depth, old @dive().depth())
  claim @dive().depth() >= depth or @is_over()

  while @dive().depth() < depth and not @is_over() { @tick() }
}

fn Session.tick(edit self) {
  require not @is_over()
  claim @dive().depth() == old @dive().depth() + 1 and @has_run_on(old self)

  is_pressed = match @pilot {
    :player(is_pressing) => is_pressing
    :replay(script) => script.presses.has(@dive().depth())
    :surfaced => false
  }

  @playthrough.tick(is_pressed)
  if @pilot is :player(_) { @pilot = :player(false) }
}

// Returns how far the clock has got toward the next tick, from 0 to 1.
pub fn Session.progress(self) -> F64 {
  if @is_over() { 0.0 } else { @spare_ms / tick_ms }
}

// However a replay's frames fell, it finishes as the very dive that was recorded.
pub proof fn ends_as_recorded(original: Playthrough, session: Session) {
  require session.pilot == :replay(original.recording()) and session.is_over()
  claim session.playthrough == original

  playthrough.replays_exactly(original, session.playthrough)
}
