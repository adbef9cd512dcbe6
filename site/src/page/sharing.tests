import test_tabs { BrowserTab, becomes_true, css, role, wait }
import ../helpers { open_game, text_of }
import ../rules/recording { Recording }

with test_tabs

const short_code = replay_code.write(Recording { site: :lightning, presses: [340, 361], end: 400 })

fn outcome(tab: BrowserTab) -> Text { text_of(tab, "h1, dd:not(.standing), code, .strip strong") }

test "a friend with another screen and frame rate sees the very same dive" {
  set_time_limit(120s)
  tab = open_game()
  tab.click("Elephant Bay")
  tab.click("Dive")
  for gap in [510ms, 1200ms, 700ms] {
    wait(gap)
    tab.press("space")
  }

  wait(500ms)
  tab.press("escape")
  tab.click("Surface now")
  tab.click("Copy code")
  code = tab.copied() else panic("nothing was copied")
  expect code == text_of(tab, "code") and tab.is_visible("Code copied")

  // The presses came 15, 51 and 72 ticks into the dive.
  expect replay_code.read(code).presses == [690, 726, 747]
  tab.click("Copy link")
  expect (tab.copied() else "").ends_with("/?dive={code}")

  friend = open_game("/?dive={code}", browser: "friend")
  friend.resize(420, 240, pixel_ratio: 2.0)
  friend.set_frame_rate(7)
  wait(5s)
  expect outcome(friend) == outcome(tab)
}

test "the example reaches the sea floor with the score that it has outside a browser" {
  set_time_limit(120s)
  tab = open_game()
  tab.click("Watch an example")
  wait(1s)
  tab.click("Skip to the end")
  expect becomes_true(1s, () => tab.is_visible("The sea floor"))
  expect text_of(tab, "dd") == "143,998 | ×1.1 trillion | 98 s | 37"
  expect text_of(tab, "code") == replay_code.example
}

test "a pasted link plays, and presses don't disturb it" {
  tab = open_game()
  tab.paste("Replay a friend's dive", " https://example.com/?dive={short_code} ")
  tab.press("enter")
  wait(1s)
  expect text_of(tab, "#advice") == "Replay"
  tab.press("space")
  wait(3s)
  expect text_of(tab, "code") == short_code
}

test "after a friend's replay, the player can dive at the same site" {
  tab = open_game("/?dive={short_code}")
  tab.press("escape")
  tab.click("Skip to the end")
  wait(1s)
  tab.click("Try to beat it")
  expect text_of(tab, "#score, #zoom") == "0 | ×21"
  expect tab.is_visible("Steer toward the pointer") and tab.address() == "/"
}

test "a bad code gets a reason, which goes when the code is changed" {
  tab = open_game()
  expect tab.is_disabled("Watch")
  tab.type("Replay a friend's dive", "what?")
  tab.click("Watch")
  expect tab.texts(role(:alert)) == [explanation(:not_a_code)]
  tab.type("Replay a friend's dive", "w")
  expect tab.texts(role(:alert)) == []
}

test "a link that was cut short says so" {
  tab = open_game("/?dive={short_code[..10]}")
  expect tab.texts(role(:alert)) == [explanation(:damaged)]
  expect tab.value("Replay a friend's dive") == short_code[..10]

  // On a phone the form is below the fold, and the focus brings it into view.
  expect tab.is_focused("Replay a friend's dive")
}
