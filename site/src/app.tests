import test_tabs { BrowserTab, css, open_tab, wait }

with test_tabs

test "the whole set is drawn, black in a blue sea" {
  tab = open_tab("/")
  tab.resize(400, 300)
  wait(2s)
  heart = tab.color_at(css("#stage"), 250.0, 150.0)
  expect (heart.r, heart.g, heart.b) == (0, 0, 0)
  sea = tab.color_at(css("#stage"), 20.0, 20.0)
  expect sea.b > sea.g > sea.r
}
