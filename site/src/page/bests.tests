import test_tabs { BrowserTab, role, wait }
import ../helpers {
  drifted_from_the_valley, drifting_in_the_valley, open_game, pause_and_surface, racing, short_dive,
  surface_from_race, text_of, verdict,
}
import ../rules/recording { Recording }

with test_tabs

// In these tests the Island's score is 31 after three surveys with no presses, and 60 after six.
test "the best dive outlasts a worse one and a reload, and can be watched" {
  tab = open_game()
  tab.click("Dive")
  pause_and_surface(tab, after: 1050ms)
  expect text_of(tab, ".score dd") == "60 | New best"
  code = text_of(tab, "code")
  tab.click("Dive again")
  pause_and_surface(tab, after: 550ms)
  expect text_of(tab, ".score dd") == "31 | Your best is 60"

  tab.reload()
  expect text_of(tab, ".best") == "Best 60"
  tab.click("Watch your best here")
  wait(3s)
  expect text_of(tab, ".score dd, code") == "60 | Your best is 60 | {code}"
}

test "the replay of a new best isn't called one, whether it's watched or skipped" {
  tab = open_game()
  tab.click("Dive")
  pause_and_surface(tab, after: 550ms)
  tab.click("Replay")
  if each(true, false) { tab.click("Skip to the end") }
  wait(3s)
  expect text_of(tab, ".score dd") == "31 | Your best is 31"
}

fn is_out_of_air(tab: BrowserTab) -> Bool {
  tab.attribute(role(:progressbar, "Air"), "aria-valuenow") == "0"
}

test "a best is kept if the page is left while the last view is being held" {
  set_time_limit(120s)
  tab = drifting_in_the_valley()
  wait(16500ms)
  expect is_out_of_air(tab)
  tab.reload()
  expect text_of(tab, ".best") == "Best {drifted_from_the_valley().tally.score.with_commas()}"
}

test "a dive is saved in the very frame that it ends in, however it ends, and not before" {
  set_time_limit(120s)
  tab = drifting_in_the_valley()
  is_surfacing = each(false, true)
  wait(15s)
  for frame in 0..15 {
    if is_surfacing and frame == 2 { pause_and_surface(tab) }
    expect (tab.stored(:local, "logbook") is none) == tab.is_visible("Steer toward the pointer")
    wait(200ms)
  }

  expect text_of(tab, ".standing") == "New best"
}

test "each site keeps its own best, and its link plays that dive" {
  tab = open_game()
  tab.click("Dive")
  pause_and_surface(tab, after: 550ms)
  tab.click("Dive sites")
  tab.click("Lightning Point")
  expect not tab.is_visible("Watch your best here")
  tab.click("Dive")
  pause_and_surface(tab, after: 550ms)
  (score, code) = (text_of(tab, ".score dd:not(.standing)"), text_of(tab, "code"))
  tab.click("Dive sites")
  expect text_of(tab, "label:has(.best) strong") == "The Island | Lightning Point"
  expect text_of(tab, ".best") == "Best 31 | Best {score}"
  tab.click("Watch your best here")
  wait(2s)
  expect text_of(tab, "code") == code and replay_code.read(code).site == :lightning
}

test "a friend's dive doesn't become the player's best" {
  tab = open_game(
    "/?dive={replay_code.write(Recording { site: :island, direction: :clockwise, presses: [], end: 80 })}"
  )
  wait(3s)
  expect text_of(tab, ".score dd") == "60"
  tab.click("Dive sites")
  expect text_of(tab, ".best") == ""
}

test "two tabs that dive at once keep the better score" {
  (first, second) = (open_game(), open_game())
  first.click("Dive")
  second.click("Dive")
  wait(550ms)
  second.press("escape")
  pause_and_surface(first, after: 500ms)
  second.click("Surface now")
  expect text_of(second, ".score dd") == "31 | Your best is 60"
}

test "a dive still ends properly when nothing can be saved" {
  tab = open_game()
  tab.set_storage_full(true)
  tab.click("Dive")
  pause_and_surface(tab, after: 550ms)
  expect text_of(tab, "h1") == "Back at the surface"
}

test "Race again after Race your best here is against the best as it now stands" {
  set_time_limit(180s)
  tab = open_game()
  tab.set_frame_rate(5)
  tab.click("Lightning Point")
  expect not tab.is_visible("Race your best here")
  tab.click("Dive")
  wait(20s)
  tab.click("Dive sites")
  expect text_of(tab, ".best") == "Best 1,814"
  tab.click("Race your best here")
  surface_from_race(tab, after: 10_800ms)
  expect verdict(tab) == "2,844 | New best | Won by 1,030 | Rival 1,814"
  tab.click("Race again")
  wait(20s)
  expect verdict(tab) == "1,814 | Your best is 2,844 | Lost by 1,030 | Rival 2,844"
}

// Races again, surfaces after this long, and returns the verdict.
fn raced_again(tab: BrowserTab, time: Duration) -> Text {
  tab.click("Race again")
  surface_from_race(tab, after: time)
  verdict(tab)
}

test "a race against the best follows it each time, and one against a watched dive never does" {
  set_time_limit(120s)
  tab = open_game()
  tab.click("Dive")
  pause_and_surface(tab, after: 550ms)
  tab.click("Dive sites")
  tab.click("Race your best here")
  surface_from_race(tab)
  expect raced_again(tab, 1050ms) == "60 | New best | Won by 29 | Rival 31"
  expect raced_again(tab, 550ms) == "31 | Your best is 60 | Lost by 29 | Rival 60"
  tab.click("Replay")
  tab.click("Try to beat it")
  surface_from_race(tab)
  expect raced_again(tab, 0s) == "0 | Your best is 60 | Lost by 31 | Rival 31"
}

test "a rival's dive doesn't become the player's best" {
  tab = racing(short_dive)
  surface_from_race(tab)
  expect verdict(tab) == "0 | Lost by 481 | Rival 481"
  tab.click("Dive sites")
  expect text_of(tab, ".best") == "" and not tab.is_visible("Race your best here")
}

test "a best that can't be read gets a reason, and starts no race" {
  tab = open_game()
  tab.click("Dive")
  pause_and_surface(tab, after: 550ms)
  code = text_of(tab, "code")
  kept = tab.stored(:local, "logbook") else panic("the best wasn't saved")
  tab.click("Dive sites")
  tab.click("Race your best here")
  surface_from_race(tab)
  tab.store(:local, "logbook", kept.replace(code, "XH236S025U5p"))
  expect raced_again(tab, 0s) == "0 | Your best is 31 | Lost by 31 | Rival 31"
  tab.click("Dive sites")
  tab.click("Race your best here")
  expect tab.has_text(role(:alert), "another edition") and tab.is_visible("Dive")
}
