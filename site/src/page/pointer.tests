import test_tabs { BrowserTab, wait }
import ../helpers {
  copied_link, mirrored_dive, open_game, pause_and_surface, recording_shown, short_dive,
  skip_to_end, surface_from_race, text_of, verdict,
}

with test_tabs

// Presses at depths 340 and 361, in a dive that has just begun at Lightning Point, and goes on
// to 400.
fn press_twice(tab: BrowserTab) {
  tab.set_frame_rate(30)
  for gap in [340ms, 700ms] {
    wait(gap)
    tab.press("space")
  }

  wait(1300ms)
}

// Returns the caption of the results, the code and the verdict.
fn summary(tab: BrowserTab) -> Text { "{text_of(tab, "header .caption, code")} | {verdict(tab)}" }

test "the same presses make another dive counterclockwise, and the site has one best" {
  set_time_limit(180s)
  tab = open_game()
  tab.click("Lightning Point")
  tab.click("Dive")
  press_twice(tab)
  pause_and_surface(tab)
  expect summary(tab) == "Lightning Point | {short_dive} | 481 | New best"
  tab.click("Dive sites")
  tab.click("Counterclockwise")
  tab.click("Dive")
  press_twice(tab)
  pause_and_surface(tab)
  expect summary(tab) == "Lightning Point · Counterclockwise | {mirrored_dive} | 540 | New best"
  tab.click("Dive again")
  press_twice(tab)
  tab.set_frame_rate(5)
  wait(25s)
  expect text_of(tab, "h1, .score dd") == "Lost at sea | 7,395 | New best"
  expect recording_shown(tab).end == 1075

  // The best keeps its own direction when the choice changes.
  tab.click("Dive sites")
  tab.click("Clockwise")
  expect text_of(tab, ".best") == "Best 7,395"
  tab.click("Race your best here")
  surface_from_race(tab)
  expect summary(tab)
    == "Lightning Point | gI135K00 | 0 | Your best is 7,395 | Lost by 7,395 | Rival 7,395"
}

test "a rival and a replay turn their own way, and each button that starts a race takes the choice" {
  set_time_limit(180s)
  (label, own, rival, result) = each(
    ("Counterclockwise", mirrored_dive, short_dive, "Won by 59 | Rival 481"),
    ("Clockwise", short_dive, mirrored_dive, "Lost by 59 | Rival 540"),
  )
  tab = open_game()
  tab.click(label)
  tab.visit("/?dive={rival}")
  skip_to_end(tab)
  expect text_of(tab, "code") == rival
  for button in ["Try to beat it", "Race again"] {
    tab.click(button)
    press_twice(tab)
    surface_from_race(tab)
    expect summary(tab).ends_with(result) and copied_link(tab) == "dive={own}&rival={rival}"
  }

  friend = open_game("/?{copied_link(tab)}", browser: "friend")
  skip_to_end(friend)
  expect text_of(friend, "code, .verdict > *") == text_of(tab, "code, .verdict > *")
  expect friend.stored(:local, "pointer") is none
  friend.close()

  tab.click("Dive sites")
  tab.click("Race your best here")
  press_twice(tab)
  surface_from_race(tab)
  expect summary(tab).contains("Tied") and copied_link(tab) == "dive={own}&rival={own}"
}

test "a choice in another tab doesn't turn round a dive that's under way, and holds for the next" {
  set_time_limit(120s)
  (tab, other) = (open_game(), open_game())
  tab.click("Lightning Point")
  tab.click("Dive")
  is_paused = each(true, false)
  if is_paused { tab.click("Pause") }
  other.click("Counterclockwise")
  other.close()
  if is_paused { tab.click("Carry on") }
  press_twice(tab)
  pause_and_surface(tab)
  expect summary(tab) == "Lightning Point | {short_dive} | 481 | New best"
  tab.click("Dive again")
  press_twice(tab)
  pause_and_surface(tab)
  expect summary(tab) == "Lightning Point · Counterclockwise | {mirrored_dive} | 540 | New best"
}

test "the choice holds for the visit even if it can't be saved" {
  tab = open_game()
  tab.set_storage_full(true)
  tab.click("Counterclockwise")
  tab.click("Dismiss")
  tab.click("Dive")
  pause_and_surface(tab)
  expect summary(tab).starts_with("The Island · Counterclockwise")
}
