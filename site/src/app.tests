import test_tabs { TestColor, css, role, wait }
import ./helpers { color_at, drifting_in_the_valley, open_game, pause_and_surface, text_of }

with test_tabs

fn is_black(color: TestColor) -> Bool { color.r + color.g + color.b == 0 }

fn is_water(color: TestColor) -> Bool { color.b > color.g > color.r }

test "the first screen has the whole set, with its heart to the right and its head to the left" {
  tab = open_game()
  wait(2s)

  // The view is centered on -0.7, with a radius of 1.26.
  expect is_black(color_at(tab, 0.5, 0.0)) and is_black(color_at(tab, -0.24, 0.0))
  expect is_black(color_at(tab, 0.4, 0.4)) and is_water(color_at(tab, -0.4, 0.5))
  expect is_water(color_at(tab, 0.95, 0.0))
}

test "the sea reaches the left edge of a very wide window" {
  tab = open_game()
  tab.resize(1500, 200)
  tab.click("Dive")
  wait(500ms)
  expect tab.color_at(css("#stage"), 2.0, 100.0).b > 50
}

test "in a window of any shape, each corner of a dive is drawn afresh on every frame" {
  (width, height) = each((200, 200), (900, 200), (1500, 100), (100, 1500))
  tab = open_game()
  tab.click("Dive")
  tab.resize(width, height)
  wait(500ms)

  // It's all open water there. What isn't drawn afresh is dimmed again and again, to a blue of 26.
  for x in [2.0, F64(width) - 2.0] {
    for y in [2.0, F64(height) - 2.0] { expect tab.color_at(css("#stage"), x, y).b > 50 }
  }
}

test "choosing a site shows it, and the dive starts there" {
  tab = open_game()
  tab.click("Lightning Point")
  wait(2s)
  expect is_water(color_at(tab, -0.95, 0.0)) and not is_black(color_at(tab, 0.4, -0.4))
  tab.click("Dive")
  expect text_of(tab, "#zoom") == "×21"
}

test "the pointer is drawn where a press would go" {
  tab = open_game()
  tab.resize(501, 501)
  tab.click("Dive")

  // Thirty ticks after the start, at depth 80, it's a quarter of the way round.
  wait(1s)
  tab.press("p")
  wait(200ms)
  expect color_at(tab, 0.3, 0.0).r > 150 and color_at(tab, 0.56, 0.0).r > 200
  expect is_black(color_at(tab, 0.52, 0.0)) and is_black(color_at(tab, -0.3, 0.0))
}

test "a press leaves a cross where the pointer was, and the view starts toward it" {
  tab = open_game()
  tab.resize(501, 501)
  tab.click("Dive")
  wait(1010ms)
  tab.press("space")
  wait(100ms)
  tab.press("p")
  wait(200ms)

  // The cross has come in from 0.5 to 0.42, and this is its left arm.
  expect color_at(tab, 0.394, 0.0).r > 200
  expect is_black(color_at(tab, 0.028, 0.0))
}

test "what's outside the scored circle is dimmed, and nothing inside it" {
  tab = open_game()
  tab.resize(501, 501)
  tab.click("Dive")
  tab.press("p")
  wait(200ms)

  // This is all open water, which changes little over so short a way.
  (middle, inside) = (color_at(tab, 0.0, -0.9), color_at(tab, 0.0, -0.98))
  expect (inside.b - middle.b).abs() < 15
  expect color_at(tab, 0.0, -1.02).b < inside.b * 3 / 4
}

test "as the air runs out at sea, dark water closes in from the rim, but not over the pointer" {
  set_time_limit(120s)
  tab = drifting_in_the_valley()
  wait(16s)
  expect tab.attribute(role(:progressbar, "Air"), "aria-valuenow") == "0"

  // The murk is (8, 34, 74), or (6, 25, 54) where it's dimmed. The water here is a brighter blue.
  for y in [-2.0, -1.3, 1.3, 2.0] {
    murk = color_at(tab, 0.0, y)
    expect (murk.r - 6).abs() <= 4 and (murk.g - 25).abs() <= 4 and (murk.b - 54).abs() <= 4
  }

  expect color_at(tab, 0.0, 0.3).b > 100
}

test "every screen fits a small phone" {
  tab = open_game()
  tab.resize(320, 568)
  expect not tab.overflows_horizontally(css("main"))
  tab.click("Watch an example")
  expect not tab.bounding_box(css(".sonar")).overlaps(tab.bounding_box(css(".corner")))
  expect not tab.bounding_box(css(".score")).overlaps(tab.bounding_box(css(".depth")))
  tab.reload()
  tab.click("Dive")
  pause_and_surface(tab)
  expect not tab.overflows_horizontally(css("main"))
  again = tab.bounding_box("Dive again")
  expect again.y + again.height <= 568.0
}

test "clicking and typing at random breaks nothing" {
  set_time_limit(120s)
  tab = open_game()
  tab.run_random_steps(40)
}
