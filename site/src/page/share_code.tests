import test_tabs { BrowserTab, css, wait }
import ../helpers { copied_link, open_game, pause_and_surface, short_dive, standings, text_of }

with test_tabs

fn outcome(tab: BrowserTab) -> Text { text_of(tab, "h1, dd:not(.standing), code, .strip strong") }

test "a friend with another screen and frame rate sees the very same dive" {
  set_time_limit(120s)
  tab = open_game()
  tab.click("Elephant Bay")
  tab.click("Dive")
  for gap in [510ms, 1200ms, 700ms] {
    wait(gap)
    tab.press("space")
  }

  pause_and_surface(tab, after: 500ms)
  tab.click("Copy code")
  code = tab.copied() else panic("nothing was copied")
  expect code == text_of(tab, "code") and tab.is_visible("Code copied")

  // The presses came 15, 51 and 72 ticks into the dive.
  expect replay_code.read(code).presses == [690, 726, 747]
  tab.click("Copy link")
  expect (tab.copied() else "").ends_with("/?dive={code}")

  friend = open_game("/?dive={code}", browser: "friend")
  friend.resize(420, 240, pixel_ratio: 2.0)
  friend.set_frame_rate(7)
  wait(5s)
  expect outcome(friend) == outcome(tab)
}

test "a friend with another screen and frame rate sees the same leads and the same winner" {
  set_time_limit(120s)
  tab = open_game("/?dive={short_dive}")
  tab.click("Try to beat it")
  var leads = Map<Text, Text>()
  for step in 0..30 {
    if step % 9 == 4 { tab.press("space") }
    wait(100ms)
    leads[text_of(tab, "#zoom")] = standings(tab).replace("You", "This dive")
  }

  pause_and_surface(tab)
  friend = open_game("/?{copied_link(tab)}", browser: "friend")
  friend.resize(420, 240, pixel_ratio: 2.0)
  friend.set_frame_rate(7)
  for _ in 0..13 {
    wait(200ms)
    expect standings(friend) == leads.get(text_of(friend, "#zoom"))
  }

  wait(3s)
  expect text_of(friend, ".verdict, code") == text_of(tab, ".verdict, code")
  expect tab.has_text(css(".verdict"), " by ")
}
