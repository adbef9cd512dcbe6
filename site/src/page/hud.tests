import test_tabs { BoundingBox, BrowserTab, css, role, wait }
import ../helpers {
  circle_radius, drifting_in_the_valley, open_game, pause_and_surface, racing, recording_shown,
  short_dive, standings, text_of, verdict,
}
import ../rules/dive { Dive }
import ../rules/replay_code

with test_tabs

fn drifted(ticks: Int) -> Dive {
  var dive = Dive(:island, :clockwise)
  for _ in 0..ticks { dive = dive.after_tick(false) }
  dive
}

test "the gauges show the dive as the rules have it" {
  tab = open_game()
  tab.click("Dive")
  wait(2150ms)
  dive = drifted(60)
  expect dive.tally.score > 0
  expect text_of(tab, "#score") == "{dive.tally.score}"
  expect text_of(tab, "#shore") == "{dive.survey.share(:shore)}%"
  expect text_of(tab, "#mark, #multiplier") == "1× points | Need 6%"
  expect text_of(tab, "#zoom, #likeness") == "×2.8 | The size of the Earth"
  expect tab.attribute(role(:progressbar, "Air"), "aria-valuenow") == "100"
  expect tab.attribute(role(:progressbar, "Depth"), "aria-valuenow") == "3"
}

test "at level 8 points count twice, and a view needs 13% of shore" {
  tab = open_game()
  tab.click("Seahorse Valley")
  tab.click("Dive")
  expect text_of(tab, "#mark, #multiplier") == "2× points | Need 13%"
  expect tab.count(css(".draining")) == 0
}

test "a frame that's a second late moves the dive on by only a quarter of a second" {
  tab = open_game()
  tab.set_frame_rate(1)
  tab.click("Dive")
  wait(7s)

  // That's 52 ticks, so the last survey was at depth 100. At full speed it would have been ×11.
  expect text_of(tab, "#zoom") == "×2.5"
}

test "the sonar has a dot for each sample, in the color of what's there" {
  tab = open_game()
  tab.click("Dive")
  wait(2150ms)
  found = drifted(60).survey.terrain
  scale = tab.bounding_box(css("#sonar")).width / 48.0
  for i in 0..448 by 7 {
    cell = survey.cells[i]
    dot = tab.color_at(css("#sonar"), F64(cell.x + 24) * scale, F64(cell.y + 24) * scale)
    seen: Terrain = if dot.r > 200 { :shore } else if dot.b > 100 { :water } else { :black }
    expect seen == found[i]
  }
}

test "the hint goes with the first press" {
  tab = open_game()
  tab.click("Dive")
  expect text_of(tab, "#advice") == "Press when the pointer is over bright coast"
  tab.press("space")
  wait(300ms)
  expect text_of(tab, "#advice") == ""
}

test "drifting into the set brings a warning, and the air falls" {
  tab = open_game()
  tab.click("Dive")
  wait(9150ms)
  expect text_of(tab, "#advice") == "The black is closing in"
  expect tab.count(css(".draining")) == 1
  expect tab.attribute(role(:progressbar, "Air"), "aria-valuenow")
    == "{drifted(270).tally.air / 10}"
}

test "drifting out to sea brings its own warning" {
  set_time_limit(120s)
  tab = drifting_in_the_valley()
  wait(15s)
  expect text_of(tab, "#advice") == "Blank water is closing in"
}

fn covers_circle(box: BoundingBox, stage: BoundingBox) -> Bool {
  (x, y) = (stage.width / 2.0, stage.height / 2.0)
  (dx, dy) = (x.clamp(box.x, box.x + box.width) - x, y.clamp(box.y, box.y + box.height) - y)
  dx.hypot(dy) < circle_radius(stage)
}

fn expect_gauges_in_the_clear(tab: BrowserTab) {
  for (width, height) in [(375, 667), (390, 800), (800, 380), (1280, 800)] {
    tab.resize(width, height)
    gauges = tab.bounding_boxes(css(".race .gauge"))
    expect gauges.size == 2
    for gauge in gauges {
      expect not covers_circle(gauge, tab.bounding_box(css("#stage")))
      expect tab.bounding_boxes(css(".gauge, .corner")).count(box => box.overlaps(gauge)) == 1
    }
  }
}

test "a race's gauges cover neither the circle nor another gauge" {
  set_time_limit(120s)
  (code, time, news) = each(
    (short_dive, 1s, "Rival"),
    (short_dive, 3s, "Rival surfaced"),
    ("W113Dn00", 17_600ms, "Rival was lost at sea"),
  )
  tab = racing(code, has_touch: true)
  tab.set_frame_rate(5)
  wait(time)
  expect text_of(tab, "#rival-news") == news
  expect_gauges_in_the_clear(tab)
}

test "a race's gauges are still clear with six figures, and at the sea floor" {
  set_time_limit(180s)
  (rival, news) =
    each(("HN106I00", "Rival was swallowed"), (replay_code.example, "Rival reached the sea floor"))
  tab = open_game("/?dive={replay_code.example}&rival={rival}", has_touch: true)
  tab.resize(60, 60)
  tab.set_frame_rate(4)
  wait(99s)
  expect text_of(tab, "#score, #rival-news") == "143,998 | {news}"
  expect_gauges_in_the_clear(tab)
}

test "the lead is on a line with its owner, between the player's score and the rival's" {
  tab = racing(short_dive)
  wait(1750ms)
  expect standings(tab) == "270 | You: | Ahead by 11 | Rival | 259"
  for (width, height) in [(375, 667), (800, 380), (1280, 800)] {
    tab.resize(width, height)
    [own, owner, lead, rival] =
      tab.bounding_boxes(css("#score, #lead-owner, #lead, #rival-score")) else panic("four parts")
    expect lead.y <= owner.y + owner.height / 2.0 <= lead.y + lead.height
    expect own.y + own.height <= lead.y and lead.y + lead.height <= rival.y
  }
}

test "on a phone, Try to beat it covers neither the circle nor anything else in a replay" {
  tab = open_game("/?dive={short_dive}", has_touch: true)
  for (width, height) in [(320, 568), (360, 522), (375, 667), (390, 800), (440, 638), (800, 380)] {
    tab.resize(width, height)
    button = tab.bounding_box("Try to beat it")
    expect not covers_circle(button, tab.bounding_box(css("#stage")))
    expect not tab.bounding_boxes(css(".gauge, .corner, #advice")).any(box => box.overlaps(button))
  }
}

// Some real screens, and then upright phones from the shortest that's promised to a tall one.
fn windows_with_room_for_advice() -> List<(Int, Int)> {
  var windows: List<(Int, Int)> = [
    (375, 667), (390, 800), (568, 320), (800, 380), (1024, 768), (1280, 800), (360, 560),
    (375, 553), (390, 664), (393, 659), (412, 660), (414, 628),
  ]

  for width in 360..=440 by 40 {
    for height in (145 * width).ceil_div(100)..=740 by 12 { windows.push((width, height)) }
  }

  windows
}

fn is_advice_in_the_clear(tab: BrowserTab, width: Int, height: Int) -> Bool {
  tab.resize(width, height)
  [stage, box] = tab.bounding_boxes(css("#stage, #advice")) else panic("two parts")
  not covers_circle(box, stage)
    and not tab.bounding_boxes(css(".gauge, .corner button")).any(other => other.overlaps(box))
    and 0.0 <= box.x <= F64(width) - box.width
    and 0.0 <= box.y <= F64(height) - box.height
    and not tab.overflows_horizontally(css("#advice"))
}

fn expect_advice_in_the_clear(tab: BrowserTab, words: Str) {
  expect text_of(tab, "#advice") == words
  windows = windows_with_room_for_advice()
  expect windows.filter(((width, height)) => not is_advice_in_the_clear(tab, width, height)) == []
}

test "the hints cover neither the circle nor anything else" {
  set_time_limit(120s)
  (code, time, words) = each(
    (short_dive, 1750ms, "Press when the pointer is over bright coast"),
    ("HN106I00", 9150ms, "The black is closing in"),
    (short_dive, 16s, "Blank water is closing in"),
  )
  tab = racing(code, has_touch: true)
  tab.set_frame_rate(5)
  wait(time)
  expect_advice_in_the_clear(tab, words)
}

test "the labels of a replay, and of a race that's being judged, are in the clear too" {
  set_time_limit(120s)
  tab = open_game("/?dive={replay_code.example}", has_touch: true)
  expect_advice_in_the_clear(tab, "Replay")
  tab.click("Try to beat it")
  pause_and_surface(tab)
  expect_advice_in_the_clear(tab, "Playing out the rival's dive…")
}

test "on a phone with its browser's bars showing, nothing lies over the rival's mark" {
  set_time_limit(120s)
  tab = racing("dY1384015g", has_touch: true)
  tab.set_frame_rate(30)
  wait(2870ms)
  tab.resize(414, 628)
  tab.press("p")
  wait(100ms)

  // At depth 416 the diamond is near the bottom of the circle, with its name below it.
  middle = tab.color_at(css("#stage"), 207.0, 486.0)
  expect (middle.r, middle.g, middle.b) == (109, 255, 92)
  mark = BoundingBox { x: 191.0, y: 473.0, width: 32.0, height: 39.0 }
  expect text_of(tab, "#advice") == "Press when the pointer is over bright coast"
  expect not tab.bounding_boxes(css(".gauge, #advice")).any(box => box.overlaps(mark))

  tab.resize(200, 500)
  tab.set_frame_rate(5)
  tab.click("Carry on")
  wait(17s)
  expect verdict(tab) == "1,814 | New best | Lost by 99 | Rival 1,913"
  expect recording_shown(tab).end == 855
}
