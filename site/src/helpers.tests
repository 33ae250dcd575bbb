// Drives the page for any test. Helpers that build plain values are in rules/samples.tests.
import json
import test_tabs { BrowserTab, TestColor, css, open_blank_tab, wait }
import ./rules/journey { Journey }

// How much of the canvas's shorter side a field should take up, in fog and once it has lifted.
// These are the tests' own, so that a change to the scenery's is noticed.
pub const foggy_share = 0.76
pub const clear_share = 0.32

// Both of these are named "Loop", and both are Klein bottles. The first has R top-R bottom and
// R right~R left, and the second has the twist on its other join.
pub const loop_link = "/#w5afc9232cc2066c933-46461cd2"
pub const turned_loop_link = "/#w5afd9333cd2066c933-a53e7844"

pub const doughnut = "R top-R bottom, R right-R left"
pub const hitherby_joins = "R right-F left, R top-F top, R left-F right, R bottom-F bottom"

// A small window, a low frame rate and a still picture keep the tests quick. `save` is the text
// that the browser already holds for the game.
pub fn open_page(
  is_animated: Bool = false,
  at: Str = "/",
  browser: Str = "tab",
  size: (Int, Int) = (960, 600),
  save: Str? = none,
) -> BrowserTab {
  tab = open_blank_tab(browser: browser)
  tab.resize(size.0, size.1)
  tab.set_frame_rate(4)
  tab.set_reduced_motion(not is_animated)
  if save is some(text) { tab.store(:local, "journey", text) }
  open_link(tab, at)
  tab
}

pub fn open_link(tab: BrowserTab, link: Str) {
  tab.visit(link)
  wait(1s)
}

// Presses "Send this world", and returns the link from its path on.
pub fn send(tab: BrowserTab) -> Text {
  tab.click("Send this world")
  wait(1s)
  shown = tab.value("Link")
  expect tab.copied() == shown and text_of(tab, "#copied").starts_with("The link is copied.")
  expect shown.starts_with("http")
  tab.press("escape")
  "/#{shown.cut_text("/#").1 else panic("a link is the page's address and a code")}"
}

// Puts a game in the tab, as another tab's save would. A tab that doesn't hear of it is behind.
pub fn store_game(tab: BrowserTab, journey: Journey, is_heard: Bool = true) {
  tab.store(:local, "journey", json.encode(journey), is_heard: is_heard)
}

pub fn saved_in(tab: BrowserTab) -> Journey {
  json.decode<Journey>(tab.stored(:local, "journey") else "")
}

// Clicks controls such as "Start afresh, Clear it all".
pub fn click_all(tab: BrowserTab, controls: Str) {
  for control in controls.split_text(", ") { tab.click(control) }
}

// Takes some steps, such as "up left", on a page that isn't animated.
pub fn walk(tab: BrowserTab, ways: Str) {
  for way in ways.words() { tab.click("Walk {way}") }
  wait(500ms)
}

// The canvas's color at a spot of the walker's field, which is 400 across. `share` is how much of
// the canvas a field takes up.
pub fn color_in_field(tab: BrowserTab, x: F64, y: F64, share: F64 = foggy_share) -> TestColor {
  colors_in_field(tab, [(x, y)], share: share)[0]
}

pub fn colors_in_field(
  tab: BrowserTab,
  spots: [(F64, F64)],
  share: F64 = foggy_share,
) -> List<TestColor> {
  box = tab.bounding_box(css("#scenery"))
  zoom = min(box.width, box.height) * share / 400.0
  spots.map(
    ((x, y)) => tab.color_at(
      css("#scenery"),
      box.width / 2.0 + x * zoom,
      box.height / 2.0 + y * zoom,
    )
  )
}

// The top left corner of an upright R is at 87, -133, and each of the other seven facings puts it
// elsewhere.
pub fn corners_of_r(tab: BrowserTab) -> List<(Int, Int)> {
  spots = [
    (87, -133), (133, 87), (-87, 133), (-133, -87), (-87, -133), (133, -87), (87, 133), (-133, 87),
  ]
  spots.filter(((x, y)) => {
    color = color_in_field(tab, F64(x), F64(y))

    // The fog pales the red and the evening yellows it, but only the R is red at these spots.
    color.r > color.g + 50 and color.g - color.b < (color.r - color.g) / 2
  })
}

// The ways that footprints lead in the field around `middle`, such as "up left". Bare earth is the
// same on both sides of a lane, and each step darkens one side. A faint or broken trail gets a "?".
pub fn footprints(
  tab: BrowserTab,
  middle: (F64, F64) = (0.0, 0.0),
  share: F64 = foggy_share,
) -> Text {
  lanes = [("up", 0.0, -1.0), ("right", 1.0, 0.0), ("down", 0.0, 1.0), ("left", -1.0, 0.0)]
  trails = lanes.filter_map(((way, x, y)) => {
    spots = [69.0, 97.0, 125.0].flat_map(along => [-8.0, 8.0].map(aside => {
      (middle.0 + x * along + y * aside, middle.1 + y * along + x * aside)
    }))

    reds = colors_in_field(tab, spots, share: share).map(color => F64(color.r))
    shades = reds.chunks(2).map(pair => min(pair[0], pair[1]) / max(pair[0], pair[1]))
    if shades.all(shade => shade > 0.85) { return none }
    if shades.all(shade => shade < 0.5) { "{way}" } else { "{way}?" }
  })

  trails.join(" ")
}

pub fn is_slate(color: TestColor) -> Bool { color.b > color.g and color.b < 150 }

pub fn text_of(tab: BrowserTab, selector: Str) -> Text { tab.texts(css(selector)).join(" | ") }

// The name of the place that the player is in.
pub fn title_of(tab: BrowserTab) -> Text { text_of(tab, ".paper h2").replace("A map of ", "") }

// Draws joins such as "R top-F left, R left~F top", where the second has a twist.
pub fn draw(tab: BrowserTab, joins: Str) {
  for join in joins.split_text(", ") {
    (from, to) = join.cut(if join.has('~') { '~' } else { '-' })
    tab.click(from)
    tab.click(to else panic("a join has two edges"))
    if join.has('~') {
      // The board, if it's open, comes after the map.
      number = tab.texts(css(".edge[aria-label='{from}']")).last() else panic("it was clicked")
      tab.click("Twist join {number}")
    }
  }
}

pub fn map_hitherby(tab: BrowserTab) {
  draw(tab, hitherby_joins)
  tab.click("Check my map")
  wait(500ms)
}

pub fn go_to(tab: BrowserTab, place: Str) {
  tab.click("Villages")
  tab.click(place)
}

// Clears the board, draws a world on it and walks in that.
pub fn make(tab: BrowserTab, name: Str, squares: Int, joins: Str) {
  go_to(tab, "Make a world")
  for number in tab.texts(css("dialog .bead")) { tab.click("Rub out join {number}") }
  tab.click(squares.with_noun("square", "squares"))
  draw(tab, joins)
  tab.type("Name", name)
  tab.click("Walk in it")
}

// The names under "Your worlds", each with what's said of it.
pub fn own_worlds(tab: BrowserTab) -> Text {
  tab.click("Villages")
  listed = text_of(tab, ".worlds :is(strong, .teaser)")
  tab.click("Close")
  listed
}
