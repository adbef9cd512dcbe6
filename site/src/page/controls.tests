import test_tabs { BrowserTab, css, wait }
import ../helpers { open_game, text_of }

with test_tabs

fn diving() -> BrowserTab {
  tab = open_game()
  tab.click("Dive")
  wait(500ms)
  tab
}

// The hint shows until a press has landed.
fn has_steered(tab: BrowserTab) -> Bool {
  wait(300ms)
  text_of(tab, "#advice") != "Press when the pointer is over bright coast"
}

test "Space, Enter, a click and a tap all steer" {
  tab = diving()
  expect not has_steered(tab)
  match each(0..4) {
    0 => tab.press("space")
    1 => tab.press("enter")
    2 => tab.click("Steer toward the pointer")
    else => tab.tap("Steer toward the pointer")
  }

  expect has_steered(tab)
}

test "the key that starts a dive doesn't steer it, even if it's held" {
  tab = open_game()
  tab.key_down("enter")
  wait(500ms)
  tab.key_repeat("enter")
  tab.key_up("enter")
  expect not has_steered(tab)
}

test "a pause stops the dive, and carrying on neither steers nor skips ahead" {
  tab = diving()
  tab.press(each("escape", "p"))
  zoom = text_of(tab, "#zoom")
  wait(20s)
  expect tab.is_visible("Paused") and text_of(tab, "#zoom") == zoom
  tab.press("space")
  expect not tab.is_visible("Paused") and not has_steered(tab)

  // After 0.8 seconds of diving in all, the last survey was at depth 70.
  expect text_of(tab, "#zoom") == "×1.9"
}

test "Space steers again after the Pause button was used" {
  tab = diving()
  tab.press_in("Pause", "space")
  tab.click("Carry on")
  expect not has_steered(tab)
  tab.press("space")
  expect has_steered(tab) and not tab.is_visible("Paused")
}

test "going to another tab pauses the dive" {
  tab = diving()
  tab.hide()
  wait(5s)
  tab.show()
  expect tab.is_visible("Paused")
}

test "muting neither steers nor takes over Space, and is remembered" {
  tab = diving()
  tab.click("Mute")
  expect not has_steered(tab)
  tab.press("space")
  expect has_steered(tab)
  tab.reload()
  tab.click("Dive")
  expect tab.attribute("Mute", "aria-pressed") == "true"
  tab.press("m")
  expect tab.attribute("Mute", "aria-pressed") == "false"
}
