import test_tabs { BrowserTab, css, role, wait }
import ../helpers { open_game, pause_and_surface, text_of }

with test_tabs

fn with_a_best(has_touch: Bool) -> BrowserTab {
  tab = open_game(has_touch: has_touch)
  tab.click("Dive")
  pause_and_surface(tab, after: 550ms)
  tab.reload()
  tab
}

// Whether it's wholly in the window, with neither Dive nor the sign over it.
fn is_in_view(tab: BrowserTab, target: Str) -> Bool {
  (box, window) = (tab.bounding_box(target), tab.bounding_box(css("main")))
  covers = tab.bounding_boxes(css(".primary, .more")).filter(other => other != box)
  0.0 <= box.y <= window.height - box.height and not covers.any(other => other.overlaps(box))
}

test "on a phone, Dive is in view, and More below leads to the paste form and the best" {
  set_time_limit(120s)
  tab = with_a_best(each(true, false))
  for (width, height) in [(320, 568), (375, 667), (390, 800), (568, 320), (800, 380)] {
    tab.resize(width, height)
    tab.scroll_by(css(".panel"), 0.0, -2000.0)
    expect is_in_view(tab, "Dive") and is_in_view(tab, "More below")
    expect not is_in_view(tab, "Race your best here")
    if width == 375 { tab.scroll_by("More below", 0.0, 2000.0) } else { tab.click("More below") }
    expect not tab.is_visible("More below")
    for target in ["Dive", css("#pasted"), "Watch your best here", "Race your best here"] {
      expect is_in_view(tab, target)
    }
  }
}

test "a window with room for the whole first screen has no sign" {
  tab = with_a_best(false)
  tab.resize(1280, 800)
  wait(200ms)
  expect is_in_view(tab, "Race your best here") and not tab.is_visible("More below")
}

test "the sign doesn't cover the reason why a link was refused" {
  tab = open_game()
  (width, height) = each((375, 667), (390, 800), (800, 380))
  tab.resize(width, height)
  tab.visit("/?dive=W113Dn01")
  wait(200ms)
  expect is_in_view(tab, css("#pasted")) and is_in_view(tab, role(:alert))
}

fn chosen(tab: BrowserTab) -> Text { text_of(tab, "label:has(:checked) strong") }

test "the pointer is chosen by mouse, finger or keyboard, and outlasts a reload and another site" {
  hand = each(0..3)
  tab = open_game(has_touch: hand == 1)
  expect tab.count(role(:group, "Pointer")) == 1 and chosen(tab) == "The Island | Clockwise"
  match hand {
    0 => tab.click("Counterclockwise")
    1 => tab.tap("Counterclockwise")
    else => {
      tab.press("shift+tab")
      tab.press("right")
    }
  }

  tab.reload()
  expect chosen(tab) == "The Island | Counterclockwise"
  tab.click("Lightning Point")
  expect chosen(tab) == "Lightning Point | Counterclockwise"
  tab.click("Clockwise")
  tab.reload()
  expect chosen(tab) == "The Island | Clockwise"
}

test "a saved choice that can't be read counts as Clockwise, and can be replaced" {
  tab = open_game()
  tab.click("Counterclockwise")
  expect tab.stored(:local, "pointer") == `"counterclockwise"`
  tab.store(:local, "pointer", each("", "\{", "null", "true", "1", `"sideways"`))
  if each(true, false) { tab.reload() }
  expect chosen(tab) == "The Island | Clockwise" and tab.texts(role(:alert)) == []
  tab.click("Counterclockwise")
  expect chosen(tab) == "The Island | Counterclockwise"
  tab.reload()
  expect chosen(tab) == "The Island | Counterclockwise"
}

test "on a phone, the pointer's choice can be scrolled to, and Dive stays in view" {
  set_time_limit(120s)
  tab = with_a_best(each(true, false))
  for (width, height) in [(320, 568), (375, 667), (568, 320), (800, 380)] {
    tab.resize(width, height)
    tab.scroll_by(css(".panel"), 0.0, -2000.0)
    for _ in 0..20 {
      expect is_in_view(tab, "Dive")
      if is_in_view(tab, "Counterclockwise") { break }
      tab.scroll_by("Dive", 0.0, 40.0)
    }

    expect is_in_view(tab, "Clockwise") and is_in_view(tab, "Counterclockwise")
    expect not tab.overflows_horizontally(css(".directions label:last-child"))
  }
}
