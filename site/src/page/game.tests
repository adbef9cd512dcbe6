import test_tabs { BoundingBox, BrowserTab, css, wait }
import ../helpers {
  circle_radius, copied_link, expect_leads_over_short_dive, mirrored_dive, open_game,
  pause_and_surface, racing, recording_shown, short_dive, skip_to_end, standings, surface_from_race,
  text_of, verdict,
}
import ../rules/replay_code

with test_tabs

test "the gauge follows the lead, and the dive goes on after the rival has surfaced" {
  set_time_limit(120s)
  tab = racing(short_dive)
  expect_leads_over_short_dive(tab)
  tab.set_frame_rate(5)
  wait(17s)
  expect verdict(tab) == "1,814 | New best | Won by 1,333 | Rival 481"
  expect text_of(tab, "h1, code, .primary") == "Lost at sea | W113Dn00 | Race again"
  expect copied_link(tab) == "dive=W113Dn00&rival=IF136S025U5p"
  tab.click("Copy code")
  expect tab.copied() == "W113Dn00"
  tab.set_frame_rate(10)
  tab.click("Race again")
  expect_leads_over_short_dive(tab)
}

test "the rival is the whole recorded dive, wherever Try to beat it is pressed" {
  set_time_limit(120s)
  tab = open_game("/?dive={short_dive}")
  wait(1s)
  match each(0..3) {
    0 => {}
    1 => tab.press("p")
    else => wait(3s)
  }

  tab.click("Try to beat it")
  expect standings(tab) == "0 | You: | Tied | Rival | 0" and tab.address() == "/"
  expect_leads_over_short_dive(tab)
}

test "the key that starts a race doesn't steer it, and the next press does" {
  key = each("space", "enter")
  tab = open_game("/?dive={short_dive}")
  wait(1s)
  if each(true, false) { tab.press("p") }
  tab.press_in("Try to beat it", key)
  wait(510ms)
  tab.press(key)
  surface_from_race(tab, after: 300ms)
  expect recording_shown(tab).presses == [345]
}

test "the rival pauses with the player, and its whole dive counts if the player surfaces" {
  set_time_limit(120s)
  tab = racing(replay_code.example)
  wait(4450ms)
  tab.press("p")
  for _ in 0..2 {
    expect standings(tab) == "259 | You: | Ahead by 51 | Rival | 208"
    wait(10s)
  }

  // The best is saved at once, and the gauge stays at the player's depth while the rival plays out.
  tab.click("Surface now")
  expect tab.stored(:local, "logbook") is not none
  wait(30ms)
  expect text_of(tab, "#advice") == "Playing out the rival's dive…"
  expect standings(tab) == "259 | You: | Ahead by 51 | Rival | 208"
  wait(1s)
  expect verdict(tab) == "259 | New best | Lost by 143,739 | Rival 143,998"
  tab.click("Dive sites")
  expect text_of(tab, ".best") == "Best 259"
}

test "the same dive is tied all the way, and the plain Dive button has no rival" {
  set_time_limit(120s)
  tab = racing("HN106I00")
  tab.set_frame_rate(5)
  for _ in 0..60 {
    expect text_of(tab, "#lead") == "Tied"
    wait(200ms)
  }

  expect standings(tab) == "7 | You: | Tied | Rival was swallowed | 7"
  wait(2s)
  expect verdict(tab) == "7 | New best | Tied | Rival 7"
  tab.click("Dive sites")
  tab.click("Dive")
  expect standings(tab) == "0"
  pause_and_surface(tab)
  expect verdict(tab) == "0 | Your best is 7" and text_of(tab, ".primary") == "Dive again"
  expect copied_link(tab) == "dive={text_of(tab, "code")}"
}

fn covers_circle(box: BoundingBox, stage: BoundingBox) -> Bool {
  (x, y) = (stage.width / 2.0, stage.height / 2.0)
  (dx, dy) = (x.clamp(box.x, box.x + box.width) - x, y.clamp(box.y, box.y + box.height) - y)
  dx.hypot(dy) < circle_radius(stage)
}

fn expect_gauges_in_the_clear(tab: BrowserTab) {
  for (width, height) in [(375, 667), (390, 800), (800, 380), (1280, 800)] {
    tab.resize(width, height)
    gauges = tab.bounding_boxes(css(".race .gauge"))
    expect gauges.size == 2
    for gauge in gauges {
      expect not covers_circle(gauge, tab.bounding_box(css("#stage")))
      expect tab.bounding_boxes(css(".gauge, .corner")).count(box => box.overlaps(gauge)) == 1
    }
  }
}

test "a race's gauges cover neither the circle nor another gauge" {
  set_time_limit(120s)
  (code, time, news) = each(
    (short_dive, 1s, "Rival"),
    (short_dive, 3s, "Rival surfaced"),
    ("W113Dn00", 17_600ms, "Rival was lost at sea"),
  )
  tab = racing(code, has_touch: true)
  tab.set_frame_rate(5)
  wait(time)
  expect text_of(tab, "#rival-news") == news
  expect_gauges_in_the_clear(tab)
}

test "a race's gauges are still clear with six figures, and at the sea floor" {
  set_time_limit(180s)
  (rival, news) =
    each(("HN106I00", "Rival was swallowed"), (replay_code.example, "Rival reached the sea floor"))
  tab = open_game("/?dive={replay_code.example}&rival={rival}", has_touch: true)
  tab.resize(60, 60)
  tab.set_frame_rate(4)
  wait(99s)
  expect text_of(tab, "#score, #rival-news") == "143,998 | {news}"
  expect_gauges_in_the_clear(tab)
}

test "the lead is on a line with its owner, between the player's score and the rival's" {
  tab = racing(short_dive)
  wait(1750ms)
  expect standings(tab) == "270 | You: | Ahead by 11 | Rival | 259"
  for (width, height) in [(375, 667), (800, 380), (1280, 800)] {
    tab.resize(width, height)
    [score, owner, lead, rival] =
      tab.bounding_boxes(css("#score, #lead-owner, #lead, #rival-score")) else panic("four parts")
    expect lead.y <= owner.y + owner.height / 2.0 <= lead.y + lead.height
    expect score.y + score.height <= lead.y and lead.y + lead.height <= rival.y
  }
}

test "on a phone, Try to beat it covers neither the circle nor anything else in a replay" {
  tab = open_game("/?dive={short_dive}", has_touch: true)
  for (width, height) in [(320, 568), (360, 522), (375, 667), (390, 800), (440, 638), (800, 380)] {
    tab.resize(width, height)
    button = tab.bounding_box("Try to beat it")
    expect not covers_circle(button, tab.bounding_box(css("#stage")))
    expect not tab.bounding_boxes(css(".gauge, .corner, #advice")).any(box => box.overlaps(button))
  }
}

// Presses at depths 340 and 361, in a dive that has just begun at Lightning Point, and goes on
// to 400.
fn press_twice(tab: BrowserTab) {
  tab.set_frame_rate(30)
  for gap in [340ms, 700ms] {
    wait(gap)
    tab.press("space")
  }

  wait(1300ms)
}

// Returns the caption of the results, the code and the verdict.
fn summary(tab: BrowserTab) -> Text { "{text_of(tab, "header .caption, code")} | {verdict(tab)}" }

test "the same presses make another dive counterclockwise, and the site has one best" {
  set_time_limit(180s)
  tab = open_game()
  tab.click("Lightning Point")
  tab.click("Dive")
  press_twice(tab)
  pause_and_surface(tab)
  expect summary(tab) == "Lightning Point | {short_dive} | 481 | New best"
  tab.click("Dive sites")
  tab.click("Counterclockwise")
  tab.click("Dive")
  press_twice(tab)
  pause_and_surface(tab)
  expect summary(tab) == "Lightning Point · Counterclockwise | {mirrored_dive} | 540 | New best"
  tab.click("Dive again")
  press_twice(tab)
  tab.set_frame_rate(5)
  wait(25s)
  expect text_of(tab, "h1, .score dd") == "Lost at sea | 7,395 | New best"
  expect recording_shown(tab).end == 1075

  // The best keeps its own direction when the choice changes.
  tab.click("Dive sites")
  tab.click("Clockwise")
  expect text_of(tab, ".best") == "Best 7,395"
  tab.click("Race your best here")
  surface_from_race(tab)
  expect summary(tab)
    == "Lightning Point | gI135K00 | 0 | Your best is 7,395 | Lost by 7,395 | Rival 7,395"
}

test "a rival and a replay turn their own way, and each button that starts a race takes the choice" {
  set_time_limit(180s)
  (choice, own, rival, result) = each(
    ("Counterclockwise", mirrored_dive, short_dive, "Won by 59 | Rival 481"),
    ("Clockwise", short_dive, mirrored_dive, "Lost by 59 | Rival 540"),
  )
  tab = open_game()
  tab.click(choice)
  tab.visit("/?dive={rival}")
  skip_to_end(tab)
  expect text_of(tab, "code") == rival
  for button in ["Try to beat it", "Race again"] {
    tab.click(button)
    press_twice(tab)
    surface_from_race(tab)
    expect summary(tab).ends_with(result) and copied_link(tab) == "dive={own}&rival={rival}"
  }

  friend = open_game("/?{copied_link(tab)}", browser: "friend")
  skip_to_end(friend)
  expect text_of(friend, "code, .verdict > *") == text_of(tab, "code, .verdict > *")
  expect friend.stored(:local, "pointer") is none
  friend.close()

  tab.click("Dive sites")
  tab.click("Race your best here")
  press_twice(tab)
  surface_from_race(tab)
  expect summary(tab).contains("Tied") and copied_link(tab) == "dive={own}&rival={own}"
}

test "a choice in another tab doesn't turn round a dive that's under way, and holds for the next" {
  set_time_limit(120s)
  (tab, other) = (open_game(), open_game())
  tab.click("Lightning Point")
  tab.click("Dive")
  is_paused = each(true, false)
  if is_paused { tab.click("Pause") }
  other.click("Counterclockwise")
  other.close()
  if is_paused { tab.click("Carry on") }
  press_twice(tab)
  pause_and_surface(tab)
  expect summary(tab) == "Lightning Point | {short_dive} | 481 | New best"
  tab.click("Dive again")
  press_twice(tab)
  pause_and_surface(tab)
  expect summary(tab) == "Lightning Point · Counterclockwise | {mirrored_dive} | 540 | New best"
}

test "the choice holds for the visit even if it can't be saved" {
  tab = open_game()
  tab.set_storage_full(true)
  tab.click("Counterclockwise")
  tab.click("Dismiss")
  tab.click("Dive")
  pause_and_surface(tab)
  expect summary(tab).starts_with("The Island · Counterclockwise")
}

// Some real screens, and then upright phones from the shortest that's promised to a tall one.
fn windows_with_room_for_advice() -> List<(Int, Int)> {
  var windows: List<(Int, Int)> = [
    (375, 667), (390, 800), (568, 320), (800, 380), (1024, 768), (1280, 800), (360, 560),
    (375, 553), (390, 664), (393, 659), (412, 660), (414, 628),
  ]

  for width in 360..=440 by 40 {
    for height in (145 * width).ceil_div(100)..=740 by 12 { windows.push((width, height)) }
  }

  windows
}

fn is_advice_in_the_clear(tab: BrowserTab, width: Int, height: Int) -> Bool {
  tab.resize(width, height)
  [stage, advice] = tab.bounding_boxes(css("#stage, #advice")) else panic("two parts")
  not covers_circle(advice, stage)
    and not tab.bounding_boxes(css(".gauge, .corner button")).any(box => box.overlaps(advice))
    and 0.0 <= advice.x <= F64(width) - advice.width
    and 0.0 <= advice.y <= F64(height) - advice.height
    and not tab.overflows_horizontally(css("#advice"))
}

fn expect_advice_in_the_clear(tab: BrowserTab, words: Str) {
  expect text_of(tab, "#advice") == words
  windows = windows_with_room_for_advice()
  expect windows.filter(((width, height)) => not is_advice_in_the_clear(tab, width, height)) == []
}

test "the hints cover neither the circle nor anything else" {
  set_time_limit(120s)
  (code, time, words) = each(
    (short_dive, 1750ms, "Press when the pointer is over bright coast"),
    ("HN106I00", 9150ms, "The black is closing in"),
    (short_dive, 16s, "Blank water is closing in"),
  )
  tab = racing(code, has_touch: true)
  tab.set_frame_rate(5)
  wait(time)
  expect_advice_in_the_clear(tab, words)
}

test "the labels of a replay, and of a race that's being judged, are in the clear too" {
  set_time_limit(120s)
  tab = open_game("/?dive={replay_code.example}", has_touch: true)
  expect_advice_in_the_clear(tab, "Replay")
  tab.click("Try to beat it")
  pause_and_surface(tab)
  expect_advice_in_the_clear(tab, "Playing out the rival's dive…")
}

test "on a phone with its browser's bars showing, nothing lies over the rival's mark" {
  set_time_limit(120s)
  tab = racing("dY1384015g", has_touch: true)
  tab.set_frame_rate(30)
  wait(2870ms)
  tab.resize(414, 628)
  tab.press("p")
  wait(100ms)

  // At depth 416 the diamond is near the bottom of the circle, with its name below it.
  middle = tab.color_at(css("#stage"), 207.0, 486.0)
  expect (middle.r, middle.g, middle.b) == (109, 255, 92)
  mark = BoundingBox { x: 191.0, y: 473.0, width: 32.0, height: 39.0 }
  expect text_of(tab, "#advice") == "Press when the pointer is over bright coast"
  expect not tab.bounding_boxes(css(".gauge, #advice")).any(box => box.overlaps(mark))

  tab.resize(200, 500)
  tab.set_frame_rate(5)
  tab.click("Carry on")
  wait(17s)
  expect verdict(tab) == "1,814 | New best | Lost by 99 | Rival 1,913"
  expect recording_shown(tab).end == 855
}
