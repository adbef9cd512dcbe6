// The state of the game, and all that the player can do to it.
import json
import storage
import worker
import ../rules/camera { Camera, Direction }
import ../rules/dive { Sight }
import ../rules/logbook { Entry }
import ../rules/postcards
import ../rules/race { Finish, Race }
import ../rules/recording { Recording }
import ../rules/replay_code
import ../rules/session { Session }
import ../rules/sites { Site }
import ./atlas
import ./bests
import ./pinch

// While a dive is ending, its last view is held for a moment. That soaks up the frantic last taps,
// which would otherwise land on the buttons of the results. While a race is being judged, the rest
// of the rival's dive is worked out.
pub type Phase = choosing | diving | paused | skipping | ending | judging | over

pub var phase = Phase.choosing

// While a site is being chosen, this is the dive that's about to begin there.
pub var race = Race(Session.play(:island))

pub live session = @race.own
pub live site = @session.playthrough.site

pub var cards = List<Sight>()
pub var shown_card = 0
pub var is_new_best = false
pub var finish: Finish? = none
var is_racing_best = false

live saved_direction = storage.slot("pointer", Direction.clockwise, from_text: direction_in)

// Without this, a slot would keep its last value if it were spoiled while the page is open.
fn direction_in(saved: Str) -> Direction? {
  json.try_decode<Direction>(saved) else Direction.clockwise
}

// A dive takes this as it starts, so another tab can't turn round one that's under way.
pub live chosen_direction = @saved_direction.value

pub fn choose_direction(direction: Direction) { @saved_direction.set(direction) }

// Once a dive is over, the stage shows one of its postcards.
pub fn camera() -> Camera {
  if @phase == :over { Camera(@cards[@shown_card].view) } else { @session.dive().camera }
}

pub fn show_card(index: Int) { @shown_card = index }

pub fn choose(site: Site) {
  @race = Race(Session.play(site))
  @phase = :choosing
}

pub fn start() {
  @race = Race(Session.play(@site, direction: @chosen_direction))
  @phase = :diving
}

fn start_race(rival: Recording, is_best: Bool) {
  @race = Race(Session.play(rival.site, direction: @chosen_direction), rival: rival)
  @is_racing_best = is_best
  @phase = :diving
}

pub fn race_the_replay() {
  if @session.script() is some(script) { start_race(script, false) }
}

// This fails if the saved code can't be read.
pub fn race_best(best: Entry) { start_race(replay_code.read(best.code), true) }

pub fn race_again() {
  // If another tab has cleared or spoiled the best meanwhile, the rival stays the same.
  if @is_racing_best and bests.at(@site) is some(best) {
    race_best(best) catch _ { race_same_rival() }
  } else {
    race_same_rival()
  }
}

fn race_same_rival() {
  if @race.rival_script() is some(script) { start_race(script, @is_racing_best) }
}

pub fn watch(recording: Recording, rival: Recording?) {
  @race = Race(Session.replay(recording), rival: rival)
  @phase = :diving
}

pub fn press() {
  if @phase == :diving { @race.press() }
}

pub fn pause() {
  if @phase == :diving { @phase = :paused }
}

// A replay isn't steered, so whoever is watching it may zoom in.
pub live is_cropped = pinch.closeup is not none and not @session.is_replay()

// A dive can't run while its player couldn't see what they're doing.
pub live must_wait = atlas.is_stalled or @is_cropped

pub fn resume() {
  if @phase == :paused and not @must_wait { @phase = :diving }
}

pub fn surface() {
  @race.surface()
  log_dive()
  wind_up()
}

pub fn skip() { @phase = :skipping }

// The rest of a long replay takes a second or two to work out, so a worker does it if there is one.
task skip_to_end {
  run while @phase == :skipping

  replay = @race
  @race = (await worker.run(() => finished(replay))) else finished(replay)
  log_dive()
  wind_up()
}

fn finished(take replay: Race) -> Race {
  var rest = replay
  rest.skip_to_end()
  rest
}

// This is done the moment that a dive ends, since the player may not stay for the results.
fn log_dive() {
  @is_new_best = not @session.is_replay() and bests.record(@session.playthrough)
}

fn wind_up() {
  @finish = @race.finish()
  if is_undecided() { @phase = :judging } else { show_results() }
}

fn is_undecided() -> Bool { @finish is some(finish) and finish.margin() is none }

// This needs no worker, so that Surface now never waits on one that's busy or won't load.
task judge {
  run while @phase == :judging

  while is_undecided() {
    await sleep(1ms)
    if edit @finish is some(finish) { finish.play_on() }
  }

  show_results()
}

fn show_results() {
  @cards = postcards.choose(@session.dive().sights)
  @shown_card = @cards.size - 1
  @phase = :over
}

// The stage calls this just before it draws each frame. A loop of the game's own might get its
// frame after the stage's, and then a press would land further on than the pointer was shown.
pub fn advance(elapsed_ms: F64) {
  if @phase != :diving or @must_wait { return }
  run_ticks(elapsed_ms)
  if @session.is_over() {
    log_dive()
    @phase = :ending
  }
}

fn run_ticks(elapsed_ms: F64) {
  // No tick runs while the page says that the picture can't be loaded.
  proved require not atlas.is_stalled

  // No tick of the player's own dive runs while a pinch has left part of the window off the screen.
  proved require pinch.closeup is none or @race.own.is_replay()

  @race.advance(elapsed_ms)
}

task linger {
  run while @phase == :ending

  await sleep(1200ms)
  wind_up()
}

task pause_when_away {
  run while @phase == :diving

  await Window.wait_for(["blur", "visibilitychange"])
  pause()
}

task pause_when_blind {
  run while @phase == :diving and @must_wait

  pause()
}
