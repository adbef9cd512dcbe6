import test_tabs { wait }
import ../helpers {
  copied_link, expect_leads_over_short_dive, open_game, pause_and_surface, racing, recording_shown,
  short_dive, standings, surface_from_race, text_of, verdict,
}
import ../rules/replay_code

with test_tabs

test "the gauge follows the lead, and the dive goes on after the rival has surfaced" {
  set_time_limit(120s)
  tab = racing(short_dive)
  expect_leads_over_short_dive(tab)
  tab.set_frame_rate(5)
  wait(17s)
  expect verdict(tab) == "1,814 | New best | Won by 1,333 | Rival 481"
  expect text_of(tab, "h1, code, .primary") == "Lost at sea | W113Dn00 | Race again"
  expect copied_link(tab) == "dive=W113Dn00&rival=IF136S025U5p"
  tab.click("Copy code")
  expect tab.copied() == "W113Dn00"
  tab.set_frame_rate(10)
  tab.click("Race again")
  expect_leads_over_short_dive(tab)
}

test "the rival is the whole recorded dive, wherever Try to beat it is pressed" {
  set_time_limit(120s)
  tab = open_game("/?dive={short_dive}")
  wait(1s)
  match each(0..3) {
    0 => {}
    1 => tab.press("p")
    else => wait(3s)
  }

  tab.click("Try to beat it")
  expect standings(tab) == "0 | You: | Tied | Rival | 0" and tab.address() == "/"
  expect_leads_over_short_dive(tab)
}

test "the key that starts a race doesn't steer it, and the next press does" {
  key = each("space", "enter")
  tab = open_game("/?dive={short_dive}")
  wait(1s)
  if each(true, false) { tab.press("p") }
  tab.press_in("Try to beat it", key)
  wait(510ms)
  tab.press(key)
  surface_from_race(tab, after: 300ms)
  expect recording_shown(tab).presses == [345]
}

test "the rival pauses with the player, and its whole dive counts if the player surfaces" {
  set_time_limit(120s)
  tab = racing(replay_code.example)
  wait(4450ms)
  tab.press("p")
  for _ in 0..2 {
    expect standings(tab) == "259 | You: | Ahead by 51 | Rival | 208"
    wait(10s)
  }

  // The best is saved at once, and the gauge stays at the player's depth while the rival plays out.
  tab.click("Surface now")
  expect tab.stored(:local, "logbook") is not none
  wait(30ms)
  expect text_of(tab, "#advice") == "Playing out the rival's dive…"
  expect standings(tab) == "259 | You: | Ahead by 51 | Rival | 208"
  wait(1s)
  expect verdict(tab) == "259 | New best | Lost by 143,739 | Rival 143,998"
  tab.click("Dive sites")
  expect text_of(tab, ".best") == "Best 259"
}

test "the same dive is tied all the way, and the plain Dive button has no rival" {
  set_time_limit(120s)
  tab = racing("HN106I00")
  tab.set_frame_rate(5)
  for _ in 0..60 {
    expect text_of(tab, "#lead") == "Tied"
    wait(200ms)
  }

  expect standings(tab) == "7 | You: | Tied | Rival was swallowed | 7"
  wait(2s)
  expect verdict(tab) == "7 | New best | Tied | Rival 7"
  tab.click("Dive sites")
  tab.click("Dive")
  expect standings(tab) == "0"
  pause_and_surface(tab)
  expect verdict(tab) == "0 | Your best is 7" and text_of(tab, ".primary") == "Dive again"
  expect copied_link(tab) == "dive={text_of(tab, "code")}"
}
