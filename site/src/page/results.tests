import test_tabs { BoundingBox, BrowserTab, TestColor, css, wait }
import ../helpers {
  drifted_from_the_valley, drifting_in_the_valley, open_game, pause_and_surface, racing,
  skip_to_end, surface_from_race, text_of,
}
import ../picture/patch { Axis, Patch }
import ../rules/plane { View }
import ../rules/postcards
import ../rules/recording { Recording }
import ../rules/replay_code

with test_tabs

test "a dive that drifts off the coast ends with its figures and five postcards" {
  set_time_limit(120s)
  tab = drifting_in_the_valley()
  wait(18s)
  dive = drifted_from_the_valley()
  expect dive.depth() == 1075
  expect text_of(tab, "h1") == "Lost at sea"
  expect text_of(tab, "dd") == "{dive.tally.score.with_commas()} | New best | ×21,000 | 15 s | 0"
  expect tab.has_text(css(".likeness"), "would hold a harbor.")
  cards = postcards.choose(dive.sights)
  expect cards.size == 5
  expect tab.texts(css(".strip strong")) == cards.map(card => scale.magnification(card.view.depth))
}

// Whether the color is within a few pixels of the middle of the view's postcard.
fn is_in_middle(color: TestColor, view: View) -> Bool {
  whole = Patch.postcard(view)
  across = Axis { ..whole.across, first: view.center.x - 8 * whole.across.pitch, pixels: 16 }
  down = Axis { ..whole.down, first: view.center.y - 8 * whole.down.pitch, pixels: 16 }
  rgba = patch.paint(Patch { ..whole, across, down }).rgba
  rgba.chunks(4).any(pixel => {
    (color.r - Int(pixel[0])).abs()
        + (color.g - Int(pixel[1])).abs()
        + (color.b - Int(pixel[2])).abs()
      <= 6
  })
}

fn middle_of(tab: BrowserTab, selector: Str) -> TestColor {
  box = tab.bounding_box(css(selector))
  tab.color_at(css(selector), box.width / 2.0, box.height / 2.0)
}

test "each postcard shows its own view, and a click puts that on the stage" {
  set_time_limit(120s)
  tab = drifting_in_the_valley()
  wait(18s)
  cards = postcards.choose(drifted_from_the_valley().sights)
  for i, card in cards {
    expect is_in_middle(middle_of(tab, ".strip li:nth-child({i + 1}) canvas"), card.view)
  }

  // The second card is near the top of its level, where the stage shows that level's colors alone.
  expect not is_in_middle(middle_of(tab, "#stage"), cards[1].view)
  tab.click(css(".strip li:nth-child(2) button"))
  wait(2s)
  expect tab.attribute(css(".strip li:nth-child(2) button"), "aria-pressed") == "true"
  expect is_in_middle(middle_of(tab, "#stage"), cards[1].view)
}

test "late presses don't throw the results away" {
  set_time_limit(120s)
  tab = open_game()
  tab.click("Dive")
  wait(10s)
  for _ in 0..20 {
    tab.press("space")
    wait(200ms)
  }

  expect text_of(tab, "h1") == "Swallowed by the black"
}

test "surfacing at once still gives a postcard, which can be saved" {
  tab = open_game()
  tab.click("Dive")
  pause_and_surface(tab)
  wait(1s)
  expect text_of(tab, "h1") == "Back at the surface"
  expect text_of(tab, ".strip strong, .strip small") == "×1.6 | Size of the Earth"
  tab.click("Save postcards")
  wait(1s)
  [file] = tab.downloads() else panic("there should be one download")
  expect file.name == "stay-on-the-shore.png"
  expect (file.body.be32(16), file.body.be32(20)) == (some(660), some(640))
}

test "diving again starts afresh at the same site" {
  set_time_limit(120s)
  tab = drifting_in_the_valley()
  wait(18s)
  tab.click("Dive again")
  expect text_of(tab, "#score, #zoom") == "0 | ×256"
}

// All that takes up room on the results. None of these has another inside it.
const panel_parts = ".panel :is(.caption, h1, p, dd, code, button, figure > svg)"
const parts = ".stage, .strip, {panel_parts}"

// Returns whether each match is wholly in the window, and shares its place with no other part.
fn in_plain_view(tab: BrowserTab, target: Str) -> List<Bool> {
  (window, others) = (tab.bounding_box(css("main")), tab.bounding_boxes(css(parts)))
  tab.bounding_boxes(target).map(box => {
    is_inside(box, window) and others.count(other => other.overlaps(box)) == 1
  })
}

fn is_inside(box: BoundingBox, window: BoundingBox) -> Bool {
  0.0 <= box.x <= window.width - box.width and 0.0 <= box.y <= window.height - box.height
}

fn expect_essentials_in_view(tab: BrowserTab) {
  essentials = css("h1, .score dd:not(.standing, .verdict), .primary, .strip li:first-child canvas")
  expect in_plain_view(tab, essentials) == [true, true, true, true]
  expect in_plain_view(tab, "Copy link") == [true]
}

test "on a phone, the heading, the score, Copy link, the main button and a postcard are in view" {
  set_time_limit(120s)
  tab = open_game(has_touch: true)
  if each(true, false) {
    tab.click("Watch an example")
    skip_to_end(tab)
    expect text_of(tab, "h1, .score dd, .primary") == "The sea floor | 143,998 | Try to beat it"
  } else {
    tab.click("Dive")
    wait(14s)
    expect text_of(tab, "h1, .primary") == "Swallowed by the black | Dive again"
  }

  for (width, height) in [(375, 667), (390, 800), (800, 380)] {
    tab.resize(width, height)
    expect_essentials_in_view(tab)
  }

  expect in_plain_view(tab, css("code")) == [false]
  tab.click("More below")
  expect in_plain_view(tab, css("code")) == [true]
}

// Scrolls down as a player would, for as long as the page says that there's more.
fn expect_all_within_reach(tab: BrowserTab) {
  target = css("{panel_parts}:not(.more)")
  var seen = in_plain_view(tab, target)
  for _ in 0..20 {
    if not tab.is_visible("More below") { break }
    expect is_inside(tab.bounding_box("More below"), tab.bounding_box(css("main")))
    tab.scroll_by("More below", 0.0, 120.0)
    for i, is_seen in in_plain_view(tab, target) { seen[i] = seen[i] or is_seen }
  }

  expect seen.size > 15 and not seen.has(false) and not tab.is_visible("More below")
}

const windows = [
  (320, 568), (375, 553), (375, 667), (360, 740), (390, 800), (768, 1024),
  (568, 320), (667, 331), (800, 380), (1024, 521), (1280, 600), (1280, 721), (1280, 800),
]

test "in any window, the results begin with what matters most, and it's plain if there's more" {
  set_time_limit(180s)

  // Between them, these have a very long code, the longest heading and a six-figure score.
  frantic = Recording {
    site: :island,
    direction: :clockwise,
    presses: List.filled_by(2950, i => 50 + i),
    end: 3000,
  }

  code = each(replay_code.write(frantic), "HN106I00", replay_code.example)

  // A touch screen has larger buttons.
  tab = open_game("/?dive={code}", has_touch: each(true, false))
  skip_to_end(tab)
  for (width, height) in windows {
    tab.resize(width, height)
    tab.scroll_by(css(".panel"), 0.0, -2000.0)
    expect_essentials_in_view(tab)
    expect_all_within_reach(tab)

    // A line of the code, with its padding, is over 36 pixels high.
    expect tab.bounding_box(css("code")).height > 36.0
  }
}

fn lost_by_far(has_touch: Bool) -> BrowserTab {
  tab = racing(replay_code.example, has_touch: has_touch)
  surface_from_race(tab, after: 4450ms)
  expect text_of(tab, ".verdict strong, .primary") == "Lost by 143,739 | Race again"
  tab
}

// A six-figure score leaves the verdict the least room.
fn won_by_far(has_touch: Bool) -> BrowserTab {
  tab = open_game("/?dive={replay_code.example}&rival=HN106I00", has_touch: has_touch)
  skip_to_end(tab)
  expect text_of(tab, ".verdict strong, .primary") == "Won by 143,991 | Try to beat it"
  tab
}

test "in any window, who won and the rival's score are in view with the rest, no lower than the score" {
  set_time_limit(180s)
  has_touch = each(true, false)
  tab = if each(true, false) { lost_by_far(has_touch) } else { won_by_far(has_touch) }
  for (width, height) in windows {
    tab.resize(width, height)
    tab.scroll_by(css(".panel"), 0.0, -2000.0)
    expect_essentials_in_view(tab)
    expect in_plain_view(tab, css(".verdict > *")) == [true, true]
    [score, verdict] = tab.bounding_boxes(css(".score dd:not(.standing)")) else panic("two figures")
    expect verdict.y + verdict.height <= score.y + score.height + 0.5
    expect_all_within_reach(tab)
  }
}

test "in any window, Counterclockwise is in view beside the site's name, and pushes nothing out" {
  set_time_limit(180s)

  // This has the longest name for a site, and the tallest score, which is a race's.
  script = Recording { site: :seahorses, direction: :counterclockwise, presses: [], end: 700 }
  code = replay_code.write(script)
  tab = open_game("/?dive={code}&rival={code}", has_touch: each(true, false))
  skip_to_end(tab)
  expect text_of(tab, "header .caption") == "Seahorse Valley · Counterclockwise · Replay"
  for (width, height) in windows {
    tab.resize(width, height)
    expect_essentials_in_view(tab)
    expect in_plain_view(tab, css("header .caption, .verdict > *")) == [true, true, true]
  }
}
