import test_tabs { BoundingBox, BrowserTab, TestColor, css, open_blank_tab, wait }
import ./rules/dive { Dive }
import ./rules/recording { Recording }
import ./rules/replay_code
import ./rules/session { Session }

// Tiles are painted on the test's own thread, so a small window and few frames keep it quick.
pub fn open_game(address: Str = "/", browser: Str = "tab", has_touch: Bool = false) -> BrowserTab {
  tab = open_blank_tab(browser: browser)
  if has_touch { tab.add_touch_screen() }
  tab.resize(200, 500)
  tab.set_frame_rate(10)
  tab.visit(address)
  tab
}

pub fn text_of(tab: BrowserTab, selector: Str) -> Text { tab.texts(css(selector)).join(" | ") }

// This is at Lightning Point, and surfaces at depth 400 with 481 points.
pub const short_dive = "IF136S025U5p"

// The same presses, counterclockwise, give 540 points.
pub const mirrored_dive = "pUW36S025U5p"

// Starts a dive at Seahorse Valley. With no presses, its air runs out after just under 16 seconds.
pub fn drifting_in_the_valley() -> BrowserTab {
  tab = open_game()
  tab.set_frame_rate(5)
  tab.click("Seahorse Valley")
  tab.click("Dive")
  tab
}

// Returns that dive at its end, as the rules have it.
pub fn drifted_from_the_valley() -> Dive {
  var session = Session.play(:seahorses, :clockwise)
  session.skip_to_end()
  session.dive()
}

// Starts a race against this code.
pub fn racing(code: Str, has_touch: Bool = false) -> BrowserTab {
  tab = open_game("/?dive={code}", has_touch: has_touch)
  tab.click("Try to beat it")
  tab
}

pub fn paste_and_watch(text: Str) -> BrowserTab {
  tab = open_game()
  tab.paste("Replay a friend's dive", text)
  tab.click("Watch")
  tab
}

// Lets the dive run for this long, and then ends it from the pause menu.
pub fn pause_and_surface(tab: BrowserTab, after: Duration = 0s) {
  wait(after)
  tab.click("Pause")
  tab.click("Surface now")
}

// A race's results have to wait for the rest of the rival's dive.
pub fn surface_from_race(tab: BrowserTab, after: Duration = 0s) {
  pause_and_surface(tab, after: after)
  wait(1s)
}

pub fn skip_to_end(tab: BrowserTab) {
  tab.click("Skip to the end")
  wait(1s)
}

// Returns the player's score, whose lead it is, the lead, what's said of the rival and its score.
pub fn standings(tab: BrowserTab) -> Text { text_of(tab, "#score, .race .gauge > *") }

// Returns the score on the results, what's said of the best, who won and the rival's score.
pub fn verdict(tab: BrowserTab) -> Text { text_of(tab, ".score dd:not(.verdict), .verdict > *") }

// Follows a dive with no presses from its start, and stops just past depths 340, 380, 390 and 410.
pub fn expect_leads_over_short_dive(tab: BrowserTab, owner: Str = "You") {
  wait(450ms)
  expect standings(tab) == "43 | {owner}: | Tied | Rival | 43"
  wait(1300ms)
  expect standings(tab) == "270 | {owner}: | Ahead by 11 | Rival | 259"
  wait(400ms)
  expect text_of(tab, "#lead") == "Behind by 5"
  wait(600ms)
  expect standings(tab) == "524 | {owner}: | Ahead by 43 | Rival surfaced | 481"
}

pub fn copied_link(tab: BrowserTab) -> Text {
  tab.click("Copy link")
  (tab.copied() else panic("nothing was copied")).cut('?').1 else panic("a link has a query")
}

// Reads the code on the results.
pub fn recording_shown(tab: BrowserTab) -> Recording { replay_code.read(text_of(tab, "code")) }

pub fn circle_radius(stage: BoundingBox) -> F64 { 0.46 * min(stage.width, stage.height) }

// Reads the stage at a place that's given in radii of the scored circle, from its center.
pub fn color_at(tab: BrowserTab, right: F64, down: F64) -> TestColor {
  stage = tab.bounding_box(css("#stage"))
  radius = circle_radius(stage)
  tab.color_at(
    css("#stage"),
    stage.width / 2.0 + right * radius,
    stage.height / 2.0 + down * radius,
  )
}
