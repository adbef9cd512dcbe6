import test_tabs { BrowserTab, css, open_blank_tab }

// Tiles are painted on the test's own thread, so a small window and few frames keep it quick.
pub fn open_game(address: Str = "/", browser: Str = "tab", has_touch: Bool = false) -> BrowserTab {
  tab = open_blank_tab(browser: browser)
  if has_touch { tab.add_touch_screen() }
  tab.resize(200, 500)
  tab.set_frame_rate(10)
  tab.visit(address)
  tab
}

pub fn text_of(tab: BrowserTab, selector: Str) -> Text { tab.texts(css(selector)).join(" | ") }
