// Whole visits, which go from screen to screen, so that nothing is left over from one dive to the
// next.
import test_tabs { BrowserTab, css, role, wait }
import ./helpers {
  copied_link, open_game, pause_and_surface, skip_to_end, standings, surface_from_race, text_of,
  verdict,
}

with test_tabs

// Presses at depths 610 and 650, in a dive that has just begun at Seahorse Valley, and surfaces
// at 700.
fn dive_in_the_valley(tab: BrowserTab) {
  tab.set_frame_rate(30)
  for gap in [340ms, 1333ms] {
    wait(gap)
    tab.press("space")
  }

  surface_from_race(tab, after: 1667ms)
}

test "a best is beaten the other way round, raced again, and then watched with no rival" {
  set_time_limit(180s)
  tab = open_game()
  for label in ["Counterclockwise", "Seahorse Valley", "Dive"] { tab.click(label) }
  dive_in_the_valley(tab)
  expect verdict(tab) == "1,778 | New best" and text_of(tab, "code") == "BHW1BI029qAU"
  for label in ["Dive sites", "Clockwise", "Race your best here"] { tab.click(label) }
  dive_in_the_valley(tab)
  expect verdict(tab) == "1,796 | New best | Won by 18 | Rival 1,778"
  expect copied_link(tab) == "dive=dr11BI029qAU&rival=BHW1BI029qAU"

  tab.click("Race again")
  surface_from_race(tab)
  expect verdict(tab) == "0 | Your best is 1,796 | Lost by 1,796 | Rival 1,796"
  expect copied_link(tab) == "dive=TQ119g00&rival=dr11BI029qAU" and tab.count(css("figure")) == 1

  tab.click("Dive sites")
  tab.click("Watch your best here")
  expect standings(tab) == "0"
  skip_to_end(tab)
  expect verdict(tab) == "1,796 | Your best is 1,796" and tab.count(css("figure")) == 0
  expect copied_link(tab) == "dive=dr11BI029qAU"
}

test "a link keeps its whole address through the replay, and loses it to the player's own dive" {
  set_time_limit(120s)
  address = "/?from=mail&dive=EBW2mO01Bc#top"
  tab = open_game(address)
  skip_to_end(tab)
  expect text_of(tab, "header .caption, h1")
    == "Elephant Bay · Counterclockwise · Replay | The sea floor"
  expect text_of(tab, "dd") == "107,432 | ×1.1 trillion | 77 s | 1" and tab.address() == address
  tab.click("Save postcards")
  wait(1s)
  [file] = tab.downloads() else panic("there should be one download")
  expect (file.body.be32(16), file.body.be32(20)) == (some(3180), some(640))

  tab.click("Try to beat it")
  expect tab.address() == "/"
  surface_from_race(tab)
  expect text_of(tab, "header .caption, code") == "Elephant Bay | 7112At00"
  expect verdict(tab) == "0 | Lost by 107,432 | Rival 107,432"
}

test "a refused link gives the next dive no rival, and is still in the form afterward" {
  spoiled = "?dive=W113Dn01&rival=IF136S025U5p"
  reason = "That code is cut short or has a mistake in it. Try copying it again."
  tab = open_game("/{spoiled}")
  expect tab.texts(role(:alert)) == [reason]
  tab.click("Dive")
  expect standings(tab) == "0" and tab.address() == "/"
  pause_and_surface(tab)
  tab.click("Dive sites")
  expect tab.value("Replay a friend's dive") == spoiled and tab.texts(role(:alert)) == [reason]
}

test "a best, a direction and a muting that were saved earlier all still hold" {
  tab = open_game()
  tab.store(:local, "logbook", `{"bests":{"seahorses":{"score":1796,"code":"dr11BI029qAU"}}}`)
  tab.store(:local, "pointer", `"counterclockwise"`)
  tab.store(:local, "is_muted", "true")
  tab.reload()
  expect text_of(tab, ".directions label:has(:checked)") == "Counterclockwise"
  expect text_of(tab, "label:has(.best) :is(strong, .best)") == "Seahorse Valley | Best 1,796"
  tab.click("Seahorse Valley")
  tab.click("Watch your best here")
  expect tab.attribute("Mute", "aria-pressed") == "true"
  wait(5s)
  expect text_of(tab, "header .caption") == "Seahorse Valley · Replay"
  expect verdict(tab) == "1,796 | Your best is 1,796"
}
