import ./camera { Direction }
import ./dive { Dive }
import ./replay_code

// This is at Lightning Point, and surfaces at depth 400 with 481 points.
const short_dive = Recording {
  site: :lightning,
  direction: :clockwise,
  presses: [340, 361],
  end: 400,
}

fn race_against(rival: Recording) -> Race {
  Race(Session.play(rival.site, :clockwise), rival: rival)
}

fn drift_to(edit race: Race, depth: Int) {
  while race.own.dive().depth() < depth { race.advance(20.0) }
}

test "the lead changes hands, and the rival's score stays once it has surfaced" {
  var race = race_against(short_dive)
  for (depth, lead) in [(340, 0), (380, 11), (390, -5), (410, 43), (855, 1333)] {
    drift_to(edit race, depth)
    expect race.lead() == lead
  }

  expect replay_code.write(race.own.playthrough.recording()) == "W113Dn00"
}

test "the same presses are tied at every depth" {
  var race = race_against(replay_code.read("HN106I00"))
  while not race.own.is_over() {
    race.advance(20.0)
    expect race.lead() == 0
  }
}

expect Race(Session.play(:island, :clockwise)).lead() is none

fn final_margin(race: Race) -> Int? {
  var finish = try race.finish()
  while finish.margin() is none { finish.play_on() }
  finish.margin()
}

test "surfacing while ahead steals no win" {
  var race = race_against(short_dive)
  drift_to(edit race, 380)
  expect race.finish() is none
  race.surface()
  expect race.lead() == 11 and final_margin(race) == 270 - 481
}

test "a rival that ends on a lower score than it once had is judged by its last" {
  var race = race_against(replay_code.read("W113Dn00"))
  drift_to(edit race, 650)
  race.surface()
  expect race.lead() == 0 and final_margin(race) == 2844 - 1814
}

test "a rival's code that goes on after its air ran out ends there" {
  var race =
    race_against(Recording { site: :island, direction: :clockwise, presses: [], end: 3000 })
  race.surface()
  expect final_margin(race) == -7
}

// A plain model of a replay, which stops at this depth or at its own end.
fn replayed_to(script: Recording, depth: Int) -> Dive {
  var dive = Dive(script.site, script.direction)
  for tick in script.site.depth..min(depth, script.end) {
    dive = dive.after_tick(script.presses.has(tick))
  }

  dive
}

type Event = frame(ms: u8) | press | surface
type Tick = Int where 0 <= it <= 60

fn at_the_island(direction: Direction, ticks: [Tick], length: Tick) -> Recording {
  presses = Set.of(ticks).keys().filter(tick => tick < length).sorted()
  Recording { site: :island, direction, presses: presses.map(tick => 50 + tick), end: 50 + length }
}

test "each side of a race is just what it would be alone" (
  events: List<Event>,
  ticks: List<Tick>,
  length: Tick,
  own_direction: Direction,
  rival_direction: Direction,
) {
  script = at_the_island(rival_direction, ticks, length)
  var alone = Session.play(:island, own_direction)
  var race = Race(alone, rival: script)
  for event in events {
    match event {
      :frame(ms) => {
        race.advance(F64(ms))
        alone.advance(F64(ms))
      }
      :press => {
        race.press()
        alone.press()
      }
      :surface => {
        race.surface()
        alone.surface()
      }
    }

    expect race.own == alone and race.rival_script() == script
    expect race.rival?.dive() == replayed_to(script, alone.dive().depth())
  }
}
