import test_tabs { css, role, wait }
import ../helpers { drifting_in_the_valley, open_game, text_of }
import ../rules/dive { Dive }

with test_tabs

fn drifted(ticks: Int) -> Dive {
  var dive = Dive(:island, :clockwise)
  for _ in 0..ticks { dive = dive.after_tick(false) }
  dive
}

test "the gauges show the dive as the rules have it" {
  tab = open_game()
  tab.click("Dive")
  wait(2150ms)
  dive = drifted(60)
  expect dive.tally.score > 0
  expect text_of(tab, "#score") == "{dive.tally.score}"
  expect text_of(tab, "#shore") == "{dive.survey.share(:shore)}%"
  expect text_of(tab, "#mark, #multiplier") == "1× points | Need 6%"
  expect text_of(tab, "#zoom, #likeness") == "×2.8 | The size of the Earth"
  expect tab.attribute(role(:progressbar, "Air"), "aria-valuenow") == "100"
  expect tab.attribute(role(:progressbar, "Depth"), "aria-valuenow") == "3"
}

test "at level 8 points count twice, and a view needs 13% of shore" {
  tab = open_game()
  tab.click("Seahorse Valley")
  tab.click("Dive")
  expect text_of(tab, "#mark, #multiplier") == "2× points | Need 13%"
  expect tab.count(css(".draining")) == 0
}

test "a frame that's a second late moves the dive on by only a quarter of a second" {
  tab = open_game()
  tab.set_frame_rate(1)
  tab.click("Dive")
  wait(7s)

  // That's 52 ticks, so the last survey was at depth 100. At full speed it would have been ×11.
  expect text_of(tab, "#zoom") == "×2.5"
}

test "the sonar has a dot for each sample, in the color of what's there" {
  tab = open_game()
  tab.click("Dive")
  wait(2150ms)
  found = drifted(60).survey.terrain
  scale = tab.bounding_box(css("#sonar")).width / 48.0
  for i in 0..448 by 7 {
    cell = survey.cells[i]
    dot = tab.color_at(css("#sonar"), F64(cell.x + 24) * scale, F64(cell.y + 24) * scale)
    seen: Terrain = if dot.r > 200 { :shore } else if dot.b > 100 { :water } else { :black }
    expect seen == found[i]
  }
}

test "the hint goes with the first press" {
  tab = open_game()
  tab.click("Dive")
  expect text_of(tab, "#advice") == "Press when the pointer is over bright coast"
  tab.press("space")
  wait(300ms)
  expect text_of(tab, "#advice") == ""
}

test "drifting into the set brings a warning, and the air falls" {
  tab = open_game()
  tab.click("Dive")
  wait(9150ms)
  expect text_of(tab, "#advice") == "The black is closing in"
  expect tab.count(css(".draining")) == 1
  expect tab.attribute(role(:progressbar, "Air"), "aria-valuenow")
    == "{drifted(270).tally.air / 10}"
}

test "drifting out to sea brings its own warning" {
  set_time_limit(120s)
  tab = drifting_in_the_valley()
  wait(15s)
  expect text_of(tab, "#advice") == "Blank water is closing in"
}
