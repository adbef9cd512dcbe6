// The state of the game, and all that the player can do to it.
import ../rules/session { Session }
import ../rules/sites { Site }

pub type Phase = choosing | diving | over

pub var phase = Phase.choosing
pub var session = Session.play(:island)

pub fn start(site: Site) {
  @session = Session.play(site)
  @phase = :diving
}

pub fn press() {
  if @phase == :diving { @session.press() }
}

task keep_time {
  run while @phase == :diving

  var last_frame = await Window.next_frame()
  while not @session.is_over() {
    now = await Window.next_frame()
    @session.advance(now - last_frame)
    last_frame = now
  }

  @phase = :over
}
