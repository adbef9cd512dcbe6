import test_tabs { BrowserTab, css }
import ../helpers { racing, recording_shown, short_dive, surface_from_race, text_of }
import ../rules/recording { Recording }
import ../rules/replay_code

with test_tabs

fn raced_for(code: Str, time: Duration) -> BrowserTab {
  tab = racing(code)
  surface_from_race(tab, after: time)
  tab
}

fn line_of(tab: BrowserTab, side: Str) -> List<Text> {
  points = tab.attribute(css("g.{side} polyline"), "points") else panic("a line has points")
  points.words().list().map(point => "{point}")
}

test "each line has a point for each survey, and stops at its own end" {
  tab = raced_for(short_dive, 1750ms)
  (own, rival) = (line_of(tab, "own"), line_of(tab, "rival"))
  expect text_of(tab, "figcaption .own, figcaption .rival") == "You | Rival"
  expect text_of(tab, "figure text") == "481 points | ×21 | ×40"

  // The box goes from depth 330 to 400. At 340 both had 43, and at 380 it was 270 to 259.
  expect (own[0], own[2], own[10]) == ("0.0,110.0", "42.9,100.2", "214.3,48.3")
  expect (rival[0], rival[2], rival[10]) == ("0.0,110.0", "42.9,100.2", "214.3,50.8")

  // The player surfaced between two surveys.
  expect recording_shown(tab).end == 382
  expect own[11..] == ["222.9,48.3"] and rival.last() == "300.0,0.0"
}

test "the rival's line goes down to the sea floor, though the player surfaced" {
  set_time_limit(120s)
  tab = raced_for(replay_code.example, 4450ms)
  expect text_of(tab, "figure text") == "143,998 points | ×1.6 | ×1.1 trillion"
  expect line_of(tab, "rival").last() == "300.0,0.0" and line_of(tab, "own").last() == "13.5,109.8"
}

test "the chart has room for a score that rose and then fell" {
  tab = raced_for("W113Dn00", 0s)
  heights = line_of(tab, "rival").map(point => (point.cut(',').1 else "").to_float() else -1.0)
  expect heights.min() == 0.0 and heights.max() == 110.0 and heights[heights.size - 1] > 30.0
}

test "two dives that end where they began still have a chart" {
  tab = raced_for(
    replay_code.write(Recording { site: :island, direction: :clockwise, presses: [], end: 50 }),
    0s,
  )
  expect (line_of(tab, "own") + line_of(tab, "rival")).all(point => point == "0.0,110.0")
}
