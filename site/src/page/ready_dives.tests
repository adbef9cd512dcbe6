import test_tabs { becomes_true, wait }
import ../helpers { open_game, text_of }

with test_tabs

test "the example reaches the sea floor with the score that it has outside a browser" {
  set_time_limit(120s)
  tab = open_game()
  tab.click("Watch an example")
  wait(1s)
  tab.click("Skip to the end")
  expect becomes_true(1s, () => tab.is_visible("The sea floor"))
  expect text_of(tab, "dd") == "143,998 | ×1.1 trillion | 98 s | 37"
  expect text_of(tab, "code") == replay_code.example
}
