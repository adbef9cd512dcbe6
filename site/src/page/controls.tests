import test_tabs { BrowserTab, css, wait }
import ../helpers { open_game, pause_and_surface, recording_shown, text_of }
import ../rules/recording { Recording }
import ../rules/replay_code

with test_tabs

fn diving() -> BrowserTab {
  tab = open_game()
  tab.click("Dive")
  wait(500ms)
  tab
}

// The hint shows until a press has landed.
fn has_steered(tab: BrowserTab) -> Bool {
  wait(300ms)
  text_of(tab, "#advice") != "Press when the pointer is over bright coast"
}

test "Space, Enter, a click and a tap all steer" {
  tab = diving()
  expect not has_steered(tab)
  match each(0..4) {
    0 => tab.press("space")
    1 => tab.press("enter")
    2 => tab.click("Steer toward the pointer")
    else => tab.tap("Steer toward the pointer")
  }

  expect has_steered(tab)
}

type Button = key(name: Text) | mouse | finger

fn push(tab: BrowserTab, button: Button, x: F64 = 100.0, y: F64 = 250.0) {
  match button {
    :key(name) => tab.key_down(name)
    :mouse => {
      tab.point_at(css(".stage"), x, y)
      tab.pointer_down()
    }
    :finger => tab.finger_down(css(".stage"), x, y)
  }
}

fn let_go(tab: BrowserTab, button: Button) {
  match button {
    :key(name) => tab.key_up(name)
    :mouse => tab.pointer_up()
    :finger => tab.finger_up()
  }
}

test "a press lands on the tick when the button goes down, however long it's held" {
  button = each(Button.key("space"), :key("enter"), :mouse, :finger)
  tab = diving()
  wait(10ms)
  push(tab, button)
  wait(300ms)
  if button is :key(name) { tab.key_repeat(name) }
  wait(300ms)
  let_go(tab, button)

  // The Island starts at depth 50, and half a second is 15 ticks.
  pause_and_surface(tab, after: 300ms)
  expect recording_shown(tab).presses == [65]
}

test "a tap steers from each corner of the stage, even through a gauge" {
  tab = diving()
  wait(10ms)
  for (x, y) in [(20.0, 20.0), (180.0, 20.0), (20.0, 480.0), (197.0, 497.0)] {
    push(tab, :finger, x: x, y: y)
    let_go(tab, :finger)
    wait(200ms)
  }

  pause_and_surface(tab, after: 300ms)
  expect recording_shown(tab).presses == [65, 71, 77, 83]
}

test "the right button, other keys and the corner's buttons don't steer" {
  tab = diving()
  tab.right_click("Steer toward the pointer")
  tab.press("x")
  tab.press_in("Mute", each("space", "enter"))
  expect tab.attribute("Mute", "aria-pressed") == "true"
  pause_and_surface(tab, after: 300ms)
  expect recording_shown(tab).presses == []
}

test "the key that starts a dive doesn't steer it, even if it's held" {
  tab = open_game()
  tab.key_down("enter")
  wait(500ms)
  tab.key_repeat("enter")
  tab.key_up("enter")
  expect not has_steered(tab)
}

test "a pause stops the dive, and carrying on neither steers nor skips ahead" {
  tab = diving()
  tab.press(each("escape", "p"))
  zoom = text_of(tab, "#zoom")
  wait(20s)
  expect tab.is_visible("Paused") and text_of(tab, "#zoom") == zoom
  tab.press("space")
  expect not tab.is_visible("Paused") and not has_steered(tab)

  // After 0.8 seconds of diving in all, the last survey was at depth 70.
  expect text_of(tab, "#zoom") == "×1.9"
}

test "the dive stays paused if Escape is held down" {
  tab = diving()
  tab.key_down("escape")
  wait(500ms)
  tab.key_repeat("escape")
  tab.key_up("escape")
  expect tab.is_visible("Paused")
}

test "P pauses, and a fresh press of it carries on without steering" {
  tab = diving()
  tab.key_down("p")
  wait(500ms)
  tab.key_repeat("p")
  tab.key_up("p")
  expect tab.is_visible("Paused")
  tab.press("p")
  expect not tab.is_visible("Paused")
  pause_and_surface(tab, after: 300ms)
  expect recording_shown(tab).presses == []
}

test "no key that's held into a pause ends it, and pressing that key afresh does" {
  key = each("space", "enter", "escape", "p")
  tab = diving()
  tab.key_down(key)
  if not tab.is_visible("Paused") { tab.click("Pause") }
  for _ in 0..3 {
    tab.key_repeat(key)
    expect tab.is_visible("Paused")
  }

  tab.key_up(key)
  expect tab.is_visible("Paused")
  tab.press(key)
  expect not tab.is_visible("Paused")
}

test "each key that pauses also carries on, again and again, wherever the menu's focus is" {
  key = each("escape", "p")
  tab = if each(true, false) { diving() } else { open_game("/?dive={replay_code.example}") }
  for place in 0..4 {
    tab.press(key)
    expect tab.is_visible("Paused")
    match place {
      0 => {}
      1 => tab.press("tab")
      2 => tab.click(css("dialog h2"))
      else => {
        // This is a click outside the menu.
        tab.point_at(css("dialog"), 20.0, -60.0)
        tab.pointer_down()
        tab.pointer_up()
      }
    }

    // A key that's held after it has carried on doesn't pause again.
    tab.key_down(key)
    tab.key_repeat(key)
    tab.key_up(key)
    expect not tab.is_visible("Paused")
  }
}

test "Space steers again after the Pause button was used" {
  tab = diving()
  tab.press_in("Pause", "space")
  tab.click("Carry on")
  expect not has_steered(tab)
  tab.press("space")
  expect has_steered(tab) and not tab.is_visible("Paused")
}

test "going to another tab pauses the dive" {
  tab = diving()
  tab.hide()
  wait(5s)
  tab.show()
  expect tab.is_visible("Paused")
}

// Another window leaves the page in view, so all that the page hears is a blur. With a detail, the
// event bubbles up to the window.
fn go_to_another_window(tab: BrowserTab) { tab.fire_event(css("main"), "blur", detail: "0") }

test "going to another window pauses the dive, each time, and no tick passes meanwhile" {
  tab = diving()
  for _ in 0..2 {
    wait(10ms)
    go_to_another_window(tab)
    wait(5s)
    expect tab.is_visible("Paused")
    tab.click("Carry on")
    wait(500ms)
    expect not tab.is_visible("Paused")
  }

  pause_and_surface(tab)
  expect recording_shown(tab).end == 95
}

test "a replay pauses too, when it's hidden or its window is left" {
  script = Recording { site: :island, direction: :clockwise, presses: [], end: 100 }
  tab = open_game("/?dive={replay_code.write(script)}")
  wait(500ms)
  expect not tab.is_visible("Paused")
  if each(true, false) {
    go_to_another_window(tab)
  } else {
    tab.fire_event(css("main"), "visibilitychange")
  }

  wait(5s)
  expect tab.is_visible("Paused")
}

test "muting neither steers nor takes over Space, and is remembered" {
  tab = diving()
  tab.click("Mute")
  expect not has_steered(tab)
  tab.press("space")
  expect has_steered(tab)
  tab.reload()
  tab.click("Dive")
  expect tab.attribute("Mute", "aria-pressed") == "true"
  tab.press("m")
  expect tab.attribute("Mute", "aria-pressed") == "false"
}
