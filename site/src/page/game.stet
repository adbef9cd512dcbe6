// The state of the game, and all that the player can do to it.
import ../rules/session { Session }
import ../rules/sites { Site }

pub type Phase = choosing | diving | paused | over

pub var phase = Phase.choosing

// While a site is being chosen, this is the dive that's about to begin there.
pub var session = Session.play(:island)

pub live site = @session.playthrough.site

pub fn choose(site: Site) {
  @session = Session.play(site)
  @phase = :choosing
}

pub fn start() {
  @session = Session.play(@site)
  @phase = :diving
}

pub fn press() {
  if @phase == :diving { @session.press() }
}

pub fn pause() {
  if @phase == :diving { @phase = :paused }
}

pub fn resume() {
  if @phase == :paused { @phase = :diving }
}

pub fn surface() {
  @session.surface()
  @phase = :over
}

task keep_time {
  run while @phase == :diving

  var last_frame = await Window.next_frame()
  while not @session.is_over() {
    now = await Window.next_frame()
    @session.advance(now - last_frame)
    last_frame = now
  }

  @phase = :over
}

task pause_when_away {
  run while @phase == :diving

  await Window.wait_for(["blur", "visibilitychange"])
  pause()
}
