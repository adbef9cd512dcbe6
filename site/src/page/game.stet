// The state of the game, and all that the player can do to it.
import worker
import ../rules/camera { Camera }
import ../rules/dive { Sight }
import ../rules/logbook { Entry }
import ../rules/postcards
import ../rules/race { Finish, Race }
import ../rules/recording { Recording }
import ../rules/replay_code
import ../rules/session { Session }
import ../rules/sites { Site }
import ./atlas
import ./bests
import ./pinch
import ./pointer

// How a dive that has ended stands. It has a finish just if it was a race.
pub data Outcome { is_new_best: Bool, finish: Finish? }

// A dive's postcards, and which of them is on the stage.
pub data Album { cards: List<Sight>, shown: Int }

// While a dive is ending, its last view is held for a moment. That soaks up the frantic last taps,
// which would otherwise land on the buttons of the results. While a race is being judged, the rest
// of the rival's dive is worked out.
pub type Phase =
  | choosing
  | diving
  | paused
  | skipping
  | ending(outcome: Outcome)
  | judging(outcome: Outcome)
  | over(outcome: Outcome, album: Album)

// The rival that Race again takes.
type Rematch = same_rival | latest_best

// All that's known about one dive or replay. The next replaces it whole, so nothing is left over.
data Round { race: Race, phase: Phase, rematch: Rematch = :same_rival }

// While a site is being chosen, this has a dive there that never runs, for the stage to show.
var round = Round { race: Race(own_dive(:island)), phase: :choosing }

pub live phase = @round.phase
pub live race = @round.race
pub live session = @race.own
pub live site = @session.playthrough.site

// This holds from a dive's first tick until its results are shown.
pub live is_under_way = @phase is not :choosing | :over(_, _)

// A dive takes the choice as it starts, so another tab can't turn round one that's under way.
fn own_dive(site: Site) -> Session { Session.play(site, pointer.choice) }

// Once a dive is over, the stage shows one of its postcards.
pub fn camera() -> Camera {
  latest = @session.dive().camera
  :over(_, album) = @phase else return latest
  Camera(album.cards[album.shown].view, latest.direction)
}

pub fn show_card(index: Int) {
  if edit @round.phase is :over(_, album) { album.shown = index }
}

pub fn choose(site: Site) {
  @round = Round { race: Race(own_dive(site)), phase: :choosing }
}

pub fn start() {
  @round = Round { race: Race(own_dive(@site)), phase: :diving }
}

fn start_race(rival: Recording, rematch: Rematch) {
  @round = Round { race: Race(own_dive(rival.site), rival: rival), phase: :diving, rematch }
}

pub fn race_the_replay() {
  if @session.script() is some(script) { start_race(script, :same_rival) }
}

// This fails if the saved code can't be read.
pub fn race_best(best: Entry) { start_race(replay_code.read(best.code), :latest_best) }

pub fn race_again() {
  // If another tab has cleared or spoiled the best meanwhile, the rival stays the same.
  if @round.rematch == :latest_best and bests.at(@site) is some(best) {
    race_best(best) catch _ { race_same_rival() }
  } else {
    race_same_rival()
  }
}

fn race_same_rival() {
  if @race.rival_script() is some(script) { start_race(script, @round.rematch) }
}

pub fn watch(recording: Recording, rival: Recording?) {
  @round = Round { race: Race(Session.replay(recording), rival: rival), phase: :diving }
}

pub fn press() {
  if @phase == :diving { @round.race.press() }
}

pub fn pause() {
  if @phase == :diving { @round.phase = :paused }
}

// A replay isn't steered, so whoever is watching it may zoom in.
pub live waits_for_pinch = pinch.current is not none and not @session.is_replay()

// A dive can't run while its player couldn't see what they're doing.
pub live must_wait = atlas.is_stalled or @waits_for_pinch

pub fn resume() {
  if @phase == :paused and not @must_wait { @round.phase = :diving }
}

pub fn surface() {
  @round.race.surface()
  wind_up(log_dive())
}

pub fn skip() { @round.phase = :skipping }

// The rest of a long replay takes a second or two to work out, so a worker does it if there is one.
task skip_to_end {
  run while @phase == :skipping

  replay = @race
  @round.race = (await worker.run(() => skipped(replay))) else skipped(replay)
  wind_up(log_dive())
}

fn skipped(take replay: Race) -> Race {
  var rest = replay
  rest.skip_to_end()
  rest
}

// This is done the moment that a dive ends, since the player may not stay for the results.
fn log_dive() -> Outcome {
  is_new_best = not @session.is_replay() and bests.record(@session.playthrough)
  Outcome { is_new_best, finish: @race.finish() }
}

// Goes on to the results, unless there's a race whose winner isn't known yet.
fn wind_up(take outcome: Outcome) {
  if outcome.finish is some(finish) and finish.margin() is none {
    @round.phase = :judging(outcome)
  } else {
    cards = postcards.choose(@session.dive().sights)
    @round.phase = :over(outcome, Album { cards, shown: cards.size - 1 })
  }
}

// This needs no worker, so that Surface now never waits on one that's busy or won't load.
task judge {
  run while @phase is :judging(_)

  loop {
    await sleep(1ms)
    :judging(Outcome { is_new_best, finish: some(so_far) }) = @phase else return
    var finish = so_far
    finish.play_on()
    wind_up(Outcome { is_new_best, finish })
  }
}

// The stage calls this just before it draws each frame. A loop of the game's own might get its
// frame after the stage's, and then a press would land further on than the pointer was shown.
pub fn advance(elapsed_ms: F64) {
  if @phase != :diving or @must_wait { return }
  run_ticks(elapsed_ms)
  if @session.is_over() { @round.phase = :ending(log_dive()) }
}

fn run_ticks(elapsed_ms: F64) {
  // No tick runs while the page says that the picture can't be loaded.
  proved require not atlas.is_stalled

  // No tick of the player's own dive runs while a pinch has left part of the window off the screen.
  proved require pinch.current is none or @race.own.is_replay()

  @round.race.advance(elapsed_ms)
}

task linger {
  run while @phase is :ending(_)

  await sleep(1200ms)
  if @phase is :ending(outcome) { wind_up(outcome) }
}

task pause_when_away {
  run while @phase == :diving

  await Window.wait_for(["blur", "visibilitychange"])
  pause()
}

task pause_when_it_must_wait {
  run while @phase == :diving and @must_wait

  pause()
}
