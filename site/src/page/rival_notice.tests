import test_tabs { css, wait }
import ../helpers { copied_link, open_game, paste_and_watch, skip_to_end, standings, verdict }

with test_tabs

test "a rival that can't be raced gets a notice, and the dive plays alone" {
  set_time_limit(120s)
  (code, reason) = each(
    ("IF136S025U5q", "is damaged"),
    ("XH236S025U5p", "another edition"),
    ("HN106I00", "another site"),
    ("", "is missing"),
  )
  query = "?dive=W113Dn00&rival={code}"
  tab = if each(true, false) { open_game("/{query}") } else { paste_and_watch(query) }
  wait(150ms)
  expect tab.has_text(css(".toast"), reason) and standings(tab) == "0"
  skip_to_end(tab)
  expect verdict(tab) == "1,814" and tab.count(css("figure")) == 0
  tab.click("OK")
  expect copied_link(tab) == "dive=W113Dn00"
}

test "the notice waits if the link opens in a hidden tab, and goes when the player's dive starts" {
  tab = open_game()
  tab.hide()
  tab.visit("/?dive=W113Dn00&rival=")
  wait(30s)
  tab.show()
  wait(150ms)
  expect tab.count(css(".toast")) == 1
  tab.click("Try to beat it")
  wait(500ms)
  expect tab.count(css(".toast")) == 0
}
