import test_tabs { BrowserTab, becomes_true, css, role, wait }
import ../helpers { open_game, text_of }
import ../rules/recording { Recording }

with test_tabs

const short_code = replay_code.write(Recording { site: :lightning, presses: [340, 361], end: 400 })

fn outcome(tab: BrowserTab) -> Text { text_of(tab, "h1, dd:not(.standing), code, .strip strong") }

test "a friend with another screen and frame rate sees the very same dive" {
  set_time_limit(120s)
  tab = open_game()
  tab.click("Elephant Bay")
  tab.click("Dive")
  for gap in [510ms, 1200ms, 700ms] {
    wait(gap)
    tab.press("space")
  }

  wait(500ms)
  tab.press("escape")
  tab.click("Surface now")
  tab.click("Copy code")
  code = tab.copied() else panic("nothing was copied")
  expect code == text_of(tab, "code") and tab.is_visible("Code copied")

  // The presses came 15, 51 and 72 ticks into the dive.
  expect replay_code.read(code).presses == [690, 726, 747]
  tab.click("Copy link")
  expect (tab.copied() else "").ends_with("/?dive={code}")

  friend = open_game("/?dive={code}", browser: "friend")
  friend.resize(420, 240, pixel_ratio: 2.0)
  friend.set_frame_rate(7)
  wait(5s)
  expect outcome(friend) == outcome(tab)
}

test "the example reaches the sea floor with the score that it has outside a browser" {
  set_time_limit(120s)
  tab = open_game()
  tab.click("Watch an example")
  wait(1s)
  tab.click("Skip to the end")
  expect becomes_true(1s, () => tab.is_visible("The sea floor"))
  expect text_of(tab, "dd") == "143,998 | ×1.1 trillion | 98 s | 37"
  expect text_of(tab, "code") == replay_code.example
}

test "a pasted link plays, and presses don't disturb it" {
  tab = open_game()
  tab.paste("Replay a friend's dive", " https://example.com/?dive={short_code} ")
  tab.press("enter")
  wait(1s)
  expect text_of(tab, "#advice") == "Replay"
  tab.press("space")
  wait(3s)
  expect text_of(tab, "code") == short_code
}

test "after a friend's replay, the player can dive at the same site" {
  tab = open_game("/?dive={short_code}")
  tab.press("escape")
  tab.click("Skip to the end")
  wait(1s)
  tab.click("Try to beat it")
  expect text_of(tab, "#score, #zoom") == "0 | ×21"
  expect tab.is_visible("Steer toward the pointer") and tab.address() == "/"
}

test "a bad code gets a reason, which goes when the code is changed" {
  tab = open_game()
  expect tab.is_disabled("Watch")
  tab.type("Replay a friend's dive", "what?")
  tab.click("Watch")
  expect tab.texts(role(:alert)) == [explanation(:not_a_code)]
  tab.type("Replay a friend's dive", "w")
  expect tab.texts(role(:alert)) == []
}

test "a link that was cut short says so" {
  tab = open_game("/?dive={short_code[..10]}")
  expect tab.texts(role(:alert)) == [explanation(:damaged)]
  expect tab.value("Replay a friend's dive") == short_code[..10]

  // On a phone the form is below the fold, and the focus brings it into view.
  expect tab.is_focused("Replay a friend's dive")
}

fn paste_and_watch(text: Str) -> BrowserTab {
  tab = open_game()
  tab.paste("Replay a friend's dive", text)
  tab.click("Watch")
  tab
}

// Skips the replay to its end, and returns its site, its score and its number of presses.
fn replayed(tab: BrowserTab) -> Text {
  expect tab.texts(role(:alert)) == []
  tab.click("Skip to the end")
  wait(100ms)
  text_of(tab, "header .caption, .score dd, .figures > :last-child dd")
}

test "a code plays with words or punctuation round it, or a space inside it" {
  message = each(
    "look https://x.example/?dive=IF136S025U5p beat that",
    "https://x.example/?dive=IF136S025U5p#top",
    `My code is "IF136S025U5p".`,
    "look\nIF136S025U5p\nbeat that",
    "IF136S 025U5p",
  )
  expect replayed(paste_and_watch(message)) == "Lightning Point · Replay | 481 | 2"
}

test "a link plays with the rest of its sentence stuck to it" {
  rest = each(".", ")", "%20beat%20that", "+beat+that", "%E2%80%9D", "%")
  expect replayed(open_game("/?dive=IF136S025U5p{rest}")) == "Lightning Point · Replay | 481 | 2"
}

test "of several codes, the first good one plays" {
  tab = paste_and_watch("IF136S025U5q or 1o12Cu03B8BiC3 or IF136S025U5p")
  expect replayed(tab) == "Elephant Bay · Replay | 2,230 | 3"
}

test "a bad code in a sentence gets a reason, and plays nothing" {
  (code, reason) = each(
    ("XH236S025U5p", Flaw.other_edition),
    ("IF136S025U5q", :damaged),
    ("IF136S025U", :damaged),
    ("IF136S025U5pX", :not_a_code),
  )
  tab = paste_and_watch("try {code} now")
  expect tab.texts(role(:alert)) == [explanation(reason)] and tab.is_visible("Dive")
}
