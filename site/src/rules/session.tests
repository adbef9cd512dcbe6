import ./replay_code

type Event = frame(ms: u8) | press

fn finished(script: Recording) -> Session {
  var session = Session.replay(script)
  session.skip_to_end()
  session
}

test "a second is thirty ticks at any frame rate" {
  frames = each(5, 24, 60, 144)
  var session = Session.play(:island, :clockwise)
  for _ in 0..frames { session.advance(1001.0 / F64(frames)) }
  expect session.dive().depth() == 80
}

test "a stalled frame moves the dive on by a quarter of a second" {
  var session = Session.play(:island, :clockwise)
  session.advance(60_000.0)
  expect session.dive().depth() == 57
}

test "a clock that steps back neither moves the dive nor holds it up" {
  var session = Session.play(:island, :clockwise)
  session.advance(-5000.0)
  expect session.dive().depth() == 50 and session.progress() == 0.0
  session.advance(110.0)
  expect session.dive().depth() == 53
}

test "two presses in one tick count once, and none is lost between ticks" {
  var session = Session.play(:island, :clockwise)
  session.advance(110.0)
  session.press()
  session.press()
  session.advance(5.0)
  session.advance(200.0)
  expect session.playthrough.presses == [53]
}

test "surfacing ends the dive, and leaves out a press that hasn't landed" {
  var session = Session.play(:island, :clockwise)
  session.advance(110.0)
  session.press()
  session.surface()
  session.advance(200.0)
  expect session.is_over()
  expect session.playthrough.recording()
    == Recording { site: :island, direction: :clockwise, presses: [], end: 53 }
}

test "a replay can't be steered or surfaced" {
  script = Recording { site: :island, direction: :clockwise, presses: [52], end: 57 }
  var session = Session.replay(script)
  session.press()
  session.surface()
  for _ in 0..10 { session.advance(100.0) }
  expect session.playthrough.recording() == script
}

test "a replay that claims to go on after the air ran out stops there" {
  expect finished(Recording { site: :island, direction: :clockwise, presses: [], end: 3000 })
      .dive().tally.air
    == 0
}

test "a code replays the same dive, at another frame rate" (
  direction: Direction,
  events: List<Event>,
  frame_ms: u8,
) {
  var original = Session.play(:island, direction)
  for event in events {
    match event {
      :frame(ms) => original.advance(F64(ms))
      :press => original.press()
    }
  }

  var again = Session.replay(replay_code.read(replay_code.write(original.playthrough.recording())))
  while not again.is_over() { again.advance(F64(frame_ms) + 1.0) }
  expect again.playthrough == original.playthrough
}

// Returns the depth and the score that a dive at Lightning Point ends with, if it isn't cut short.
fn outcome(direction: Direction, presses: List<plane.Depth>, end: plane.Depth) -> (Int, Int) {
  dive = finished(Recording { site: :lightning, direction, presses, end }).dive()
  (dive.depth(), dive.tally.score)
}

test outcome {
  :clockwise, [340, 361], 400         => (400, 481)
  :counterclockwise, [340, 361], 400  => (400, 540)
  :counterclockwise, [340, 361], 3000 => (1075, 7395)
  :clockwise, [], 3000                => (855, 1814)
  :counterclockwise, [], 3000         => (855, 1814)
  :clockwise, [384], 3000             => (890, 1150)
  :counterclockwise, [384], 3000      => (890, 1150)
  :clockwise, [336], 400              => (400, 321)
  :counterclockwise, [336], 400       => (400, 387)
}

// If this fails, codes that people have shared no longer give the same dive, so raise the edition.
test "the example dive reaches the sea floor with the score it has always had" {
  set_time_limit(120s)
  dive = finished(replay_code.read(replay_code.example)).dive()
  expect (dive.ending(), dive.tally.score) == (some(:sea_floor), 143_998)
}
