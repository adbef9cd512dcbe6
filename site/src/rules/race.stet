// A dive or a replay, with the rival that runs beside it if it has one.
import ./camera { Camera }
import ./playthrough { Playthrough }
import ./recording { Recording }
import ./session { Session }

pub type Race { pub readonly own: Session, pub readonly rival: Session? }
  // The rival is a replay at the same site. It's just as deep, unless it has ended higher up.
  claim if @rival is some(rival) {
    rival.is_replay()
      and rival.playthrough.site == @own.playthrough.site
      and rival.dive().depth() <= @own.dive().depth()
      and (rival.dive().depth() == @own.dive().depth() or rival.is_over())
  }

pub fn Race.new(own: Session, rival: read Recording? = none) -> Race {
  require rival is not some(script) or script.site == own.playthrough.site
  claim identical(result.own, own) and result.rival_script() == rival

  Race { own, rival: caught_up(rival.map(Session.replay), own) }
}

pub fn Race.rival_script(self) -> Recording? { (try @rival).script() }

// Returns how far the own dive is ahead, at the depth that it has got to.
pub fn Race.lead(self) -> Int? { @own.dive().tally.score - (try @rival).dive().tally.score }

// Returns none once the rival's dive has ended.
pub fn Race.rival_camera(self) -> Camera? {
  rival = try @rival
  if rival.is_over() { none } else { rival.dive().camera }
}

type Step = press | surface | advance(elapsed_ms: F64) | skip_to_end

// The own dive is just what this step would have made of it with no rival, and the rival is kept.
spec fn Race.is_after(self, from: Race, step: Step) -> Bool {
  var alone = from.own
  match step {
    :press => alone.press()
    :surface => alone.surface()
    :advance(elapsed_ms) => alone.advance(elapsed_ms)
    :skip_to_end => alone.skip_to_end()
  }

  identical(@own, alone) and @rival_script() == from.rival_script()
}

pub fn Race.press(edit self) {
  claim @is_after(old self, :press)

  @own.press()
}

pub fn Race.surface(edit self) {
  claim @is_after(old self, :surface)

  @own.surface()
}

pub fn Race.advance(edit self, elapsed_ms: F64) {
  claim @is_after(old self, :advance(elapsed_ms))

  @own.advance(elapsed_ms)
  @rival = caught_up(@rival, @own)
}

pub fn Race.skip_to_end(edit self) {
  claim @is_after(old self, :skip_to_end)

  @own.skip_to_end()
  @rival = caught_up(@rival, @own)
}

// The rival has no clock of its own, so it can't drift from the dive or run on through a pause.
fn caught_up(take rival: Session?, own: Session) -> Session? {
  var runner = try rival
  runner.run_to(own.dive().depth())
  runner
}

// At every depth, the rival is just what its own replay shows there, or at its end if that's
// sooner.
pub proof fn rival_is_its_own_replay(race: Race, replay: Session) {
  require replay.is_replay(), replay.script() == race.rival_script()
  require replay.dive().depth() <= race.own.dive().depth()
  require replay.dive().depth() == race.own.dive().depth() or replay.is_over()
  claim race.rival is some(rival) and rival.playthrough == replay.playthrough
  claim race.lead() == race.own.dive().tally.score - replay.dive().tally.score
  claim race.rival_camera() == if replay.is_over() { none } else { some(replay.dive().camera) }

  if race.rival is some(rival) and replay.script() is some(script) {
    playthrough.keep_in_step(script, rival.playthrough, replay.playthrough)
  }
}

// A replay of a race has the lead that the race had at that depth, however the frames of each fell.
pub proof fn same_leads(race: Race, replay: Race, script: Recording) {
  require race.own.playthrough.follows(script), replay.own.script() == script
  require replay.rival_script() == race.rival_script()
  require replay.own.dive().depth() == race.own.dive().depth()
  claim replay.lead() == race.lead()

  playthrough.keep_in_step(script, race.own.playthrough, replay.own.playthrough)
  if replay.rival is some(rival) { rival_is_its_own_replay(race, rival) }
}

// A race whose own dive has ended. The rival plays on here, and the race keeps it where it was.
pub type Finish { pub readonly own: Session, pub readonly rival: Session }
  claim @own.is_over() and @rival.is_replay()

// Returns none if there's no rival, or the own dive is still under way.
pub fn Race.finish(self) -> Finish? {
  claim (result is not none) == (@own.is_over() and @rival is not none)
  claim if result is some(finish) {
    identical(finish.own, @own) and finish.rival.script() == @rival_script()
  }

  if @own.is_over() { Finish { own: @own, rival: try @rival } } else { none }
}

// The rest of a long dive takes a second or two to work out, so it's done a stretch at a time.
pub fn Finish.play_on(edit self) {
  claim identical(@own, old @own) and @rival.script() == old @rival.script()
  claim @rival.is_over() or @rival.dive().depth() > old @rival.dive().depth()

  @rival.run_to(@rival.dive().depth() + 50)
}

// Returns how much the own dive won by. There's no winner until the rival has ended too.
pub fn Finish.margin(self) -> Int? {
  if @rival.is_over() { @own.dive().tally.score - @rival.dive().tally.score } else { none }
}

// The winner is found from the whole of the rival's dive, wherever the own dive ended.
pub proof fn whole_dive_counts(finish: Finish, original: Playthrough) {
  require finish.rival.script() == original.recording()
  claim if finish.margin() is some(margin) {
    margin == finish.own.dive().tally.score - original.dive.tally.score
  }

  if finish.rival.is_over() { session.ends_as_recorded(original, finish.rival) }
}

// A replay of a race is won by the same side, and by as much.
pub proof fn same_winner(finish: Finish, replay: Finish) {
  require replay.own.script() == finish.own.playthrough.recording()
  require replay.rival.script() == finish.rival.script()
  require finish.margin() is not none, replay.margin() is not none
  claim replay.margin() == finish.margin()

  session.ends_as_recorded(finish.own.playthrough, replay.own)
  if finish.rival.script() is some(script) {
    playthrough.keep_in_step(script, finish.rival.playthrough, replay.rival.playthrough)
  }
}
