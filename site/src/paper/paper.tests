// Drawing on the map: joining, twisting and rubbing out.
import test_tabs { BrowserTab, css }
import ../helpers { draw, go_to, open_page, text_of }
import ../scene/art

with test_tabs

test "edges are joined by two clicks, twisted and rubbed out" {
  set_time_limit(2m)
  tab = open_page()
  expect text_of(tab, "#tally") == "0 of 4 joins"
  draw(tab, "F left-R right, R top~F top")
  expect text_of(tab, ".ends") == "R right F left | R top F top"
  expect text_of(tab, "#tally") == "2 of 4 joins"
    and text_of(tab, ".edge.joined") == "2 | 1 | 2 | 1"
  expect tab.count(css(".thread.ink-1 .twist")) == 1 and tab.count(css(".twist")) == 1
  expect tab.attribute(css(".ink-0 .line"), "d") == "M154.0 104.0L220.0 104.0"
  tab.click("Rub out join 1")
  tab.click("Twist join 2")
  tab.reload()
  expect text_of(tab, ".ends") == "R top F top" and text_of(tab, ".bead") == "2"
  expect tab.count(css(".twist")) == 0
}

test "a new join takes its edges from older ones" {
  set_time_limit(2m)
  tab = open_page()
  draw(tab, "R top-R left, F top-F left, R top-F top")
  expect text_of(tab, ".ends") == "R top F top"
}

// Each row of the list of joins, in order. A twisted one ends in "~", and a gap is empty.
fn rows_of_joins(tab: BrowserTab) -> List<Text> {
  List.filled_by(tab.count(css(".joins li")), at => {
    row = ".joins li:nth-child({at + 1})"
    text_of(tab, "{row} .ends") + "~".repeat(tab.count(css("{row} [aria-pressed=true]")))
  })
}

test "a new join takes the first free number and has no twist, on the map and the board alike" {
  set_time_limit(2m)
  (tab, is_board) = (open_page(), each(false, true))
  if is_board { go_to(tab, "Make a world") }
  draw(tab, "R top~R bottom, R right~R left, F top-F bottom, R top-F top")
  expect rows_of_joins(tab) == ["R top F top", "R right R left~", ""]
  draw(tab, "F left-F right, R left-R right")
  expect rows_of_joins(tab) == ["R top F top", "R right R left", "F right F left"]
  tab.reload()
  if is_board { go_to(tab, "Make a world") }
  expect rows_of_joins(tab) == ["R top F top", "R right R left", "F right F left"]
}

test "a second click or Escape lets go of an edge" {
  set_time_limit(2m)
  tab = open_page()
  tab.click("R top")
  expect tab.attribute("R top", "aria-pressed") == "true"
  tab.click("R top")
  tab.click("R left")
  tab.press("escape")
  draw(tab, "F top-F right")
  expect text_of(tab, ".ends") == "F top F right"
}

test "a thread can be dragged, and one that's dropped on bare paper does nothing" {
  set_time_limit(2m)
  tab = open_page()
  tab.drag("R top", css("#tally"))
  tab.drag("R left", css(".drawing"))

  // This one also leaves some text selected.
  tab.drag(css("#tally"), "F top")
  expect text_of(tab, "#tally") == "0 of 4 joins"
  tab.drag("R bottom", "F right")
  expect text_of(tab, ".ends") == "R bottom F right"
  expect tab.count(css(".edge[aria-pressed=true]")) == 0
}

test "a finger can drag a thread, unless its touch is interrupted" {
  set_time_limit(2m)
  tab = open_page()
  reach = tab.bounding_box("F top").x - tab.bounding_box("R top").x
  tab.finger_down("R bottom", 14.0, 14.0)
  tab.finger_move("R bottom", 14.0 + reach, 14.0)
  tab.cancel_touch()
  tab.finger_down("R top", 14.0, 14.0)
  tab.finger_move("R top", 14.0 + reach, 14.0)
  tab.finger_up()
  expect text_of(tab, ".ends") == "R top F top"
}

test "a double click rubs out just one join" {
  set_time_limit(2m)
  tab = open_page()
  draw(tab, "R top-R left, F top-F left")
  tab.double_click("Rub out join 1")
  expect text_of(tab, ".ends") == "F top F left"
}

test "joined edges have arrows that run the same way, until they're twisted" {
  set_time_limit(2m)
  tab = open_page()
  draw(tab, "R right-F left")
  straight = tab.attribute(css(".arrows"), "d") else ""
  expect straight.contains("M154.0 57.0L154.0 151.0")
    and straight.contains("M220.0 57.0L220.0 151.0")
  tab.click("Twist join 1")
  twisted = tab.attribute(css(".arrows"), "d") else ""
  expect twisted.contains("M154.0 57.0L154.0 151.0") and twisted.contains("M220.0 151.0L220.0 57.0")
}

test "the map shows which square you're in, but only if it has a sign" {
  set_time_limit(2m)
  tab = open_page()
  expect tab.attribute(css(".here"), "transform") == "translate(104.0 104.0)"
  tab.click("Walk up")
  expect tab.count(css(".here")) == 0 and tab.count(css(".unplanted")) == 1
  tab.click("Plant sign F")
  expect tab.attribute(css(".here"), "transform") == "translate(270.0 104.0)"
  expect tab.count(css(".unplanted")) == 0
}

// A join that's read from the notebook is only true of a map whose squares lie like this.
test "each square of the map has its own letter upright, wherever the walker is" {
  set_time_limit(2m)
  tab = open_page()
  go_to(tab, "Wits End")
  tab.click("Walk down")
  expect text_of(tab, "#sighting").contains("mirrored")
  for letter in 0..4 {
    sketch = ".drawing .square:nth-child({letter + 1}) .sketch"
    expect tab.attribute(css(sketch), "transform") == "rotate(0) scale(1 1)"
    expect tab.attribute(css("{sketch} > :last-child path"), "d") == art.letter(letter).path
  }
}
