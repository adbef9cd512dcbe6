import test_tabs { BrowserTab, css, open_blank_tab }

// Tiles are painted on the test's own thread, so a small window and few frames keep it quick.
pub fn open_game(address: Str = "/", browser: Str = "tab", has_touch: Bool = false) -> BrowserTab {
  tab = open_blank_tab(browser: browser)
  if has_touch { tab.add_touch_screen() }
  tab.resize(200, 500)
  tab.set_frame_rate(10)
  tab.visit(address)
  tab
}

pub fn text_of(tab: BrowserTab, selector: Str) -> Text { tab.texts(css(selector)).join(" | ") }

// This is at Lightning Point, and surfaces at depth 400 with 481 points.
pub const short_dive = "IF136S025U5p"

// Starts a race against this code.
pub fn racing(code: Str, has_touch: Bool = false) -> BrowserTab {
  tab = open_game("/?dive={code}", has_touch: has_touch)
  tab.click("Try to beat it")
  tab
}

// Returns the player's score, what's said of the rival, its score and the lead.
pub fn standings(tab: BrowserTab) -> Text { text_of(tab, "#score, .rival > *") }

// Returns the score on the results, what's said of the best, who won and the rival's score.
pub fn verdict(tab: BrowserTab) -> Text { text_of(tab, ".score dd:not(.verdict), .verdict > *") }
