// A dive or a replay, with the rival that runs beside it if it has one.
import ./camera { Camera }
import ./recording { Recording }
import ./session { Session }

pub type Race { pub readonly own: Session, pub readonly rival: Session? }
  // The rival is a replay at the same site. It's just as deep, unless it has ended higher up.
  claim if @rival is some(rival) {
    rival.is_replay()
      and rival.playthrough.site == @own.playthrough.site
      and rival.dive().depth() <= @own.dive().depth()
      and (rival.dive().depth() == @own.dive().depth() or rival.is_over())
  }

pub fn Race.new(own: Session, rival: read Recording? = none) -> Race {
  require rival is not some(script) or script.site == own.playthrough.site
  claim identical(result.own, own) and result.rival_script() == rival

  Race { own, rival: caught_up(rival.map(Session.replay), own) }
}

pub fn Race.rival_script(self) -> Recording? { (try @rival).script() }

// Returns how far the own dive is ahead, at the depth that it has got to.
pub fn Race.lead(self) -> Int? { @own.dive().tally.score - (try @rival).dive().tally.score }

// Returns none once the rival's dive has ended.
pub fn Race.rival_camera(self) -> Camera? {
  rival = try @rival
  if rival.is_over() { none } else { rival.dive().camera }
}

pub fn Race.press(edit self) { @own.press() }

pub fn Race.surface(edit self) { @own.surface() }

pub fn Race.advance(edit self, elapsed_ms: F64) {
  @own.advance(elapsed_ms)
  @rival = caught_up(@rival, @own)
}

pub fn Race.skip_to_end(edit self) {
  @own.skip_to_end()
  @rival = caught_up(@rival, @own)
}

// The rival has no clock of its own, so it can't drift from the dive or run on through a pause.
fn caught_up(take rival: Session?, own: Session) -> Session? {
  var runner = try rival
  runner.run_to(own.dive().depth())
  runner
}

// A race whose own dive has ended. The rival plays on here, and the race keeps it where it was.
pub type Finish { pub readonly own: Session, pub readonly rival: Session }
  claim @own.is_over() and @rival.is_replay()

// Returns none if there's no rival, or the own dive is still under way.
pub fn Race.finish(self) -> Finish? {
  if @own.is_over() { Finish { own: @own, rival: try @rival } } else { none }
}

// The rest of a long dive takes a second or two to work out, so it's done a stretch at a time.
pub fn Finish.play_on(edit self) { @rival.run_to(@rival.dive().depth() + 50) }

// Returns how much the own dive won by. There's no winner until the rival has ended too.
pub fn Finish.margin(self) -> Int? {
  if @rival.is_over() { @own.dive().tally.score - @rival.dive().tally.score } else { none }
}
