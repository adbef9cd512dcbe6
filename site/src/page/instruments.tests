import test_tabs { BrowserTab, css, wait }
import ../helpers { racing, short_dive }
import ../rules/plane { View }
import ../rules/replay_code

with test_tabs

// Races the code without a press, and pauses less than a tick past this depth.
fn paused_at(code: Str, depth: Int) -> BrowserTab {
  tab = racing(code)
  tab.resize(300, 400)
  tab.set_frame_rate(30)
  wait(Duration.from_ms((depth - replay_code.read(code).site.depth) * 1000 / 30 + 20))
  tab.press("p")
  wait(100ms)
  tab
}

// Says whether the stage is the rival's green on each side of a place that's given in radii.
fn is_marked(tab: BrowserTab, right: F64, down: F64) -> List<Bool> {
  [(0.025, 0.0), (-0.025, 0.0), (0.0, 0.025), (0.0, -0.025)].map(((dx, dy)) => {
    color = tab.color_at(css("#stage"), 150.0 + 138.0 * (right + dx), 200.0 + 138.0 * (down + dy))
    color.r < 130 and color.g > 230 and color.b < 120
  })
}

// A plain model of where the code's view is, from that of a dive that has had no press.
fn place_of(code: Str, depth: Int) -> (F64, F64) {
  script = replay_code.read(code)
  var dive = Dive(script.site)
  for tick in script.site.depth..min(depth, script.end) {
    dive = dive.after_tick(script.presses.has(tick))
  }

  own = View { center: script.site.first_view().center, depth }
  (center, radius) = (dive.camera.view.center, F64(own.radius()))
  (F64(center.x - own.center.x) / radius, F64(center.y - own.center.y) / radius)
}

test "the rival's mark is at the center of its view" {
  set_time_limit(120s)
  expect is_marked(paused_at(short_dive, 380), 0.19, 0.53) == [true, true, true, true]
}

test "the mark goes when the rival's dive ends" {
  set_time_limit(120s)
  (depth, is_shown) = each((398, true), (402, false), (410, false))
  (right, down) = place_of(short_dive, depth)
  expect right.hypot(down) < 1.0
  expect is_marked(paused_at(short_dive, depth), right, down) == List.filled(4, is_shown)
}

test "the mark shows only while it's inside the circle" {
  set_time_limit(120s)
  (depth, is_shown) = each((130, true), (140, false))
  (right, down) = place_of(replay_code.example, depth)
  expect (right.hypot(down) < 1.0) == is_shown
  expect is_marked(paused_at(replay_code.example, depth), right, down) == List.filled(4, is_shown)
}
