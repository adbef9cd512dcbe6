import test_tabs { BrowserTab, css, role, wait }
import ../helpers {
  copied_link, expect_leads_over_short_dive, mirrored_dive, open_game, paste_and_watch, short_dive,
  skip_to_end, standings, text_of, verdict,
}

with test_tabs

test "a pasted link plays, and presses don't disturb it" {
  tab = open_game()
  tab.paste("Replay a friend's dive", " https://example.com/?dive={short_dive} ")
  tab.press("enter")
  wait(1s)
  expect text_of(tab, "#advice") == "Replay"
  tab.press("space")
  wait(3s)
  expect text_of(tab, "code") == short_dive
}

test "after a friend's replay, the player can dive at the same site" {
  tab = open_game("/?dive={short_dive}")
  tab.press("escape")
  skip_to_end(tab)
  tab.click("Try to beat it")
  expect text_of(tab, "#score, #zoom") == "0 | ×21"
  expect tab.is_visible("Steer toward the pointer") and tab.address() == "/"
}

test "a bad code gets a reason, which goes when the code is changed" {
  tab = open_game()
  expect tab.is_disabled("Watch")
  tab.type("Replay a friend's dive", "what?")
  tab.click("Watch")
  expect tab.texts(role(:alert)) == [explanation(:not_a_code)]
  tab.type("Replay a friend's dive", "w")
  expect tab.texts(role(:alert)) == []
}

test "a link that was cut short says so" {
  tab = open_game("/?dive={short_dive[..10]}")
  expect tab.texts(role(:alert)) == [explanation(:damaged)]
  expect tab.value("Replay a friend's dive") == short_dive[..10]

  // On a phone the form is below the fold, and the focus brings it into view.
  expect tab.is_focused("Replay a friend's dive")
}

// Skips the replay to its end, and returns its site, its score and its number of presses.
fn replayed(tab: BrowserTab) -> Text {
  expect tab.texts(role(:alert)) == []
  tab.click("Skip to the end")
  wait(100ms)
  text_of(tab, "header .caption, .score dd, .figures > :last-child dd")
}

test "a code plays with words or punctuation round it, or a space inside it" {
  message = each(
    "look https://x.example/?dive=IF136S025U5p beat that",
    "https://x.example/?dive=IF136S025U5p#top",
    `My code is "IF136S025U5p".`,
    "look\nIF136S025U5p\nbeat that",
    "IF136S 025U5p",
  )
  expect replayed(paste_and_watch(message)) == "Lightning Point · Replay | 481 | 2"
}

test "a counterclockwise code plays that way, opened or pasted, and its results say so" {
  tab = if each(true, false) {
    open_game("/?dive={mirrored_dive}")
  } else {
    paste_and_watch(mirrored_dive)
  }

  expect replayed(tab) == "Lightning Point · Counterclockwise · Replay | 540 | 2"
  expect copied_link(tab) == "dive={mirrored_dive}"
}

test "a link plays with the rest of its sentence stuck to it" {
  rest = each(".", ")", "%20beat%20that", "+beat+that", "%E2%80%9D", "%")
  expect replayed(open_game("/?dive=IF136S025U5p{rest}")) == "Lightning Point · Replay | 481 | 2"
}

test "of several codes, the first good one plays" {
  tab = paste_and_watch("IF136S025U5q or 1o12Cu03B8BiC3 or IF136S025U5p")
  expect replayed(tab) == "Elephant Bay · Replay | 2,230 | 3"
}

test "a bad code in a sentence gets a reason, and plays nothing" {
  (code, reason) = each(
    ("XH236S025U5p", Flaw.other_edition),
    ("IF136S025U5q", :damaged),
    ("IF136S025U", :damaged),
    ("IF136S025U5pX", :not_a_code),
  )
  tab = paste_and_watch("try {code} now")
  expect tab.texts(role(:alert)) == [explanation(reason)] and tab.is_visible("Dive")
}

const race_query = "dive=W113Dn00&rival=IF136S025U5p"

test "a race's link replays the race, opened or pasted, and sets no best" {
  set_time_limit(120s)
  tab = match each(0..3) {
    0 => open_game("/?{race_query}")
    1 => paste_and_watch("ha! https://x.example/?{race_query}. Your turn")
    else => paste_and_watch("rival=IF136S025U5p then W113Dn00")
  }

  expect_leads_over_short_dive(tab, owner: "This dive")
  skip_to_end(tab)
  expect verdict(tab) == "1,814 | Won by 1,333 | Rival 481"
  expect tab.count(css(".toast")) == 0 and tab.stored(:local, "logbook") is none
  expect text_of(tab, "code") == "W113Dn00" and copied_link(tab) == race_query
}

test "Replay plays the race again, and Try to beat it then races the link's own dive" {
  set_time_limit(180s)
  tab = open_game("/?{race_query}")
  skip_to_end(tab)
  tab.click("Replay")
  expect_leads_over_short_dive(tab, owner: "This dive")
  tab.set_frame_rate(5)
  wait(17s)
  expect verdict(tab) == "1,814 | Won by 1,333 | Rival 481"
  expect text_of(tab, "figcaption .own") == "This dive"
  tab.click("Try to beat it")
  wait(20s)
  expect verdict(tab) == "1,814 | New best | Tied | Rival 1,814"
}

test "with the codes swapped, the replay ends with the shorter dive, which loses" {
  tab = open_game("/?dive=IF136S025U5p&rival=W113Dn00")
  if each(true, false) { tab.click("Skip to the end") }
  wait(4s)
  expect verdict(tab) == "481 | Lost by 1,333 | Rival 1,814"
  expect text_of(tab, "code") == "IF136S025U5p"
}

test "the rival never plays as the dive, even when the refused text is tried again" {
  spoiled = "?dive=W113Dn01&rival=IF136S025U5p"
  (tab, reason) = match each(0..4) {
    0 => (open_game("/{spoiled}"), Flaw.damaged)
    1 => (paste_and_watch("https://x.example/{spoiled}"), Flaw.damaged)
    2 => (paste_and_watch("rival=IF136S025U5p"), Flaw.not_a_code)
    else => (open_game("/?dive=rival=IF136S025U5p"), Flaw.not_a_code)
  }

  expect tab.texts(role(:alert)) == [explanation(reason)] and tab.is_visible("Dive")
  tab.click("Watch")
  expect tab.texts(role(:alert)) == [explanation(reason)] and tab.is_visible("Dive")
}

test "a refused link can be mended in the form, and keeps its rival" {
  tab = open_game("/?dive=W113Dn01&rival=IF136S025U5p")
  tab.type("Replay a friend's dive", tab.value("Replay a friend's dive").replace("n01", "n00"))
  tab.click("Watch")
  expect standings(tab) == "0 | This dive: | Tied | Rival | 0"
}
