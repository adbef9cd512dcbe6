import math { tau }
import test_tabs { BrowserTab, css, wait }
import ../helpers { color_at, mirrored_dive, open_game, racing, short_dive, text_of }
import ../rules/plane { View }
import ../rules/replay_code

with test_tabs

// Races the code without a press, and pauses less than a tick past this depth.
fn paused_at(code: Str, depth: Int) -> BrowserTab {
  tab = racing(code)
  tab.resize(300, 400)
  tab.set_frame_rate(30)
  wait(Duration.from_ms((depth - replay_code.read(code).site.depth) * 1000 / 30 + 20))
  tab.press("p")
  wait(100ms)
  tab
}

// Says whether the stage is the rival's green on each side of a place that's given in radii.
fn is_marked(tab: BrowserTab, right: F64, down: F64) -> List<Bool> {
  [(0.025, 0.0), (-0.025, 0.0), (0.0, 0.025), (0.0, -0.025)].map(((dx, dy)) => {
    color = color_at(tab, right + dx, down + dy)
    color.r < 130 and color.g > 230 and color.b < 120
  })
}

// A plain model of where the code's view is, from that of a dive that has had no press.
fn place_of(code: Str, depth: Int) -> (F64, F64) {
  script = replay_code.read(code)
  var dive = Dive(script.site, script.direction)
  for tick in script.site.depth..min(depth, script.end) {
    dive = dive.after_tick(script.presses.has(tick))
  }

  own = View { center: script.site.first_view().center, depth }
  (center, radius) = (dive.camera.view.center, F64(own.radius()))
  (F64(center.x - own.center.x) / radius, F64(center.y - own.center.y) / radius)
}

test "the rival's mark is at the center of its view" {
  set_time_limit(120s)
  expect is_marked(paused_at(short_dive, 380), 0.19, 0.53) == [true, true, true, true]
}

test "a counterclockwise rival's mark is where its own pointer took it" {
  set_time_limit(120s)
  expect is_marked(paused_at(mirrored_dive, 380), -0.19, 0.53) == [true, true, true, true]
}

test "the mark goes when the rival's dive ends" {
  set_time_limit(120s)
  (depth, is_shown) = each((398, true), (402, false), (410, false))
  (right, down) = place_of(short_dive, depth)
  expect right.hypot(down) < 1.0
  expect is_marked(paused_at(short_dive, depth), right, down) == List.filled(4, is_shown)
}

test "the mark shows only while it's inside the circle" {
  set_time_limit(120s)
  (depth, is_shown) = each((130, true), (140, false))
  (right, down) = place_of(replay_code.example, depth)
  expect (right.hypot(down) < 1.0) == is_shown
  expect is_marked(paused_at(replay_code.example, depth), right, down) == List.filled(4, is_shown)
}

// Runs a dive that has just begun at Lightning Point, and pauses just past this depth.
fn run_to(tab: BrowserTab, depth: Int) {
  tab.resize(401, 401)
  tab.set_frame_rate(30)
  run_for(tab, depth - 330)
}

fn run_for(tab: BrowserTab, ticks: Int) {
  wait(Duration.from_ms(ticks * 1000 / 30 + 1))
  tab.press("p")
  wait(100ms)
}

// A thin white line is smoothed to a little under 255. The place is given in radii.
fn is_white(tab: BrowserTab, right: F64, down: F64) -> Bool {
  color = color_at(tab, right, down)
  min(color.r, min(color.g, color.b)) > 225
}

// Names each of the four sides of the center that has the pointer's ring.
fn sides_with_pointer(tab: BrowserTab) -> List<Str> {
  sides = [("left", -0.5, 0.0), ("below", 0.0, 0.5), ("right", 0.5, 0.0), ("above", 0.0, -0.5)]
  sides
    .filter(((_, x, y)) => {
      [(0.06, 0.0), (-0.06, 0.0), (0.0, 0.06), (0.0, -0.06)].all(
        ((dx, dy)) => is_white(tab, x + dx, y + dy)
      )
    })
    .map(side => side.0)
}

// Says whether the first dot is to the left of a pointer that's straight down, and to its right.
fn dots_at_bottom(tab: BrowserTab) -> (Bool, Bool) {
  (is_white(tab, -0.094, 0.491), is_white(tab, 0.094, 0.491))
}

test "a replay's pointer turns as its dive's did, with its dots behind it" {
  set_time_limit(120s)
  (code, depth, side, dots) = each(
    (short_dive, 336, "right", (false, false)),
    (short_dive, 352, "below", (false, true)),
    (mirrored_dive, 336, "left", (false, false)),
    (mirrored_dive, 352, "below", (true, false)),
  )
  tab = open_game("/?dive={code}")
  run_to(tab, depth)
  expect sides_with_pointer(tab) == [side] and dots_at_bottom(tab) == dots
}

fn diving_at_lightning_point(choice: Str) -> BrowserTab {
  tab = open_game()
  tab.click(choice)
  tab.click("Lightning Point")
  tab.click("Dive")
  tab
}

test "with Counterclockwise chosen, the pointer goes left, down, right and up" {
  set_time_limit(120s)
  (depth, side) = each((336, "left"), (352, "below"), (368, "right"), (384, "above"))
  tab = diving_at_lightning_point("Counterclockwise")
  run_to(tab, depth)
  expect sides_with_pointer(tab) == [side] and dots_at_bottom(tab) == (depth == 352, false)
}

test "either way, a press leaves its cross on the side where the pointer was" {
  set_time_limit(120s)
  (choice, side, right) = each(("Clockwise", "right", 1.0), ("Counterclockwise", "left", -1.0))
  tab = diving_at_lightning_point(choice)
  run_to(tab, 336)
  expect sides_with_pointer(tab) == [side]
  tab.click("Carry on")
  tab.press("space")
  run_for(tab, 6)

  // Six ticks of zoom and five of gliding bring the cross in from 0.5 to 0.342.
  for arm in [0.314, 0.37] {
    expect is_white(tab, right * arm, 0.0) and not is_white(tab, -right * arm, 0.0)
  }
}

test "on a short phone, each tap heads for the spot that was drawn under the pointer" {
  set_time_limit(120s)
  tab = diving_at_lightning_point("Clockwise")
  tab.resize(375, 553, pixel_ratio: 2.0)
  tab.set_frame_rate(30)
  for (depth, ticks) in [(340, 10), (361, 15)] {
    run_for(tab, ticks)
    heading = tau * F64(depth) / 64.0
    (right, down) = (heading.sin(), -heading.cos())
    expect [0.44, 0.56].all(rim => is_white(tab, right * rim, down * rim))
    tab.click("Carry on")
    tab.finger_down(css(".stage"), 60.0, 150.0)
    tab.finger_up()
    run_for(tab, 6)

    // The cross is thin, and glides between ticks. A press one tick out would move it by 0.034.
    (x, y, sides) = (0.342 * right, 0.342 * down, [-0.004, -0.002, 0.0, 0.002, 0.004])
    for arm in [-0.028, 0.028] {
      expect sides.any(side => is_white(tab, x + arm, y + side))
      expect sides.any(side => is_white(tab, x + side, y + arm))
    }

    tab.click("Carry on")
  }

  run_for(tab, 33)
  tab.click("Surface now")
  expect text_of(tab, ".score dd:not(.standing), code") == "481 | {short_dive}"
}
