// The board: what it says of its joins, and walking in the world that they make.
import test_tabs { BrowserTab, css, wait }
import ./helpers { click_all, draw, go_to, make, open_page, own_worlds, text_of, walk }

with test_tabs

fn open_board() -> BrowserTab {
  tab = open_page()
  go_to(tab, "Make a world")
  tab
}

test "the board names the surface after each change, and says why" {
  set_time_limit(2m)
  tab = open_board()
  expect text_of(tab, ".segmented [aria-pressed=true], #outlook")
    == "2 squares | 8 edges still need a partner."
  tab.click("1 square")
  draw(tab, "R top-R bottom")
  expect text_of(tab, "#outlook") == "2 edges still need a partner."
  expect tab.count(css("dialog :is(canvas, .post, .reasons)")) == 0
  draw(tab, "R right-R left")
  said = "#outlook, .reasons strong"
  expect text_of(tab, said) == "This would be a doughnut. | 1 post − 2 joins + 1 field = 0"
  tab.click("Twist join 2")
  expect text_of(tab, said) == "This would be a Klein bottle. | 1 post − 2 joins + 1 field = 0"
  expect text_of(tab, ".post") == "a | a | a | a"
  tab.click("Twist join 1")
  expect text_of(tab, "#outlook") == "This would be a projective plane."
  expect tab.texts(css(".reasons li")) == [
    "Glue the edges, and the 4 corners meet at 2 posts, lettered on the board. 2 posts − 2 joins + 1 field = 1",
    "Start with the R upright and walk up. You come home mirrored, so the world has only one side.",
    "The only closed surface with one side and a count of 1 is a projective plane.",
  ]
  expect text_of(tab, ".post") == "a | b | a | b" and tab.count(css(".twist")) == 2
  expect tab.name_of(css("dialog canvas")) == "A model of a projective plane"
  wait(1s)
  expect tab.color_at(css("dialog canvas"), 100.0, 100.0).a == 255
  tab.click("Rub out join 1")
  expect text_of(tab, "#outlook, .ends") == "R right R left | 2 edges still need a partner."
}

test "nothing that's done on the board touches the game" {
  set_time_limit(2m)
  tab = open_page()
  walk(tab, "right")
  draw(tab, "R left-F left")
  before = tab.stored(:local, "journey")
  go_to(tab, "Make a world")
  draw(tab, "R top~F top, R left-R right")
  for key in ["up", "left", "p"] { tab.press(key) }
  tab.type("Name", "Pozzy's Maze")
  tab.press("left")
  tab.press("p")
  expect tab.value("Name") == "Pozzy's Mazpe"
  click_all(tab, "Rub out join 1, 1 square, Close")
  expect tab.stored(:local, "journey") == before
  expect text_of(tab, "#daylight, .ends") == "Day 1 · 8 crossings left | R left F left"
}

test "Escape lets go of an edge before it closes the board, and so does losing its square" {
  set_time_limit(2m)
  tab = open_board()
  tab.click("R top")
  tab.press("escape")
  expect tab.count(css(".edge[aria-pressed=true]")) == 0 and tab.is_visible(css("#outlook"))
  click_all(tab, "F top, 1 square, R top")
  expect tab.name_of(css(".edge[aria-pressed=true]")) == "R top"
  tab.press("escape")
  tab.press("escape")
  expect not tab.is_visible(css("#outlook"))
}

test "a thread that's dropped outside the board leaves it open" {
  set_time_limit(2m)
  tab = open_board()
  tab.hover("R top")
  tab.pointer_down()
  tab.point_at(css("dialog"), -15.0, 300.0)
  tab.pointer_up()
  tab.drag("R top", "F left")
  expect text_of(tab, ".ends") == "R top F left"
}

test "the board fits a phone, where a finger taps or drags its joins" {
  set_time_limit(2m)
  tab = open_board()
  tab.resize(320, 568)
  tab.click("4 squares")
  for edge in ["J bottom", "G left"] { tab.tap(edge) }
  dots = tab.bounding_boxes(css("dialog .edge"))
  reach = dots[4].x - dots[0].x
  tab.finger_down("R top", 14.0, 14.0)
  tab.finger_move("R top", 14.0 + reach, 14.0)
  tab.finger_up()
  tab.tap("Twist join 2")
  expect text_of(tab, ".ends") == "G left J bottom | R top F top" and tab.count(css(".twist")) == 1
  expect not tab.overflows_horizontally(css("dialog"))
}

test "on a phone, what the board says stays in sight, and the longest name fits" {
  set_time_limit(2m)
  tab = open_board()
  tab.resize(320, 568)
  tab.click("4 squares")
  draw(tab, "R top-G left, R right-F top, R bottom-G bottom, R left-J left")
  draw(tab, "F right-G right, F bottom-J top, F left-G top, J right-J bottom")
  tab.click("Twist join 1")
  said = tab.bounding_box(css("#outlook"))
  expect said.y > 0.0 and said.y + said.height <= 568.0
  tab.type("Name", "W".repeat(30))
  tab.click("Walk in it")
  expect not tab.overflows_horizontally(css("html"))
  tab.click("Villages")
  expect not tab.overflows_horizontally(css(".worlds"))
  tab.click("Remove {"W".repeat(30)}")
  expect not tab.overflows_horizontally(css("dialog.confirm"))
}

test "Walk in it waits for a good name, and says so" {
  set_time_limit(2m)
  tab = open_board()
  expect text_of(tab, "#hindrance")
    == "Join every edge first. It needs a name of 1 to 30 characters."
  tab.click("1 square")
  draw(tab, "R top~R bottom, R right~R left")
  for name in ["", "   ", "a".repeat(31)] {
    tab.type("Name", name)
    tab.press_in("Name", "enter")
    expect tab.is_disabled("Walk in it")
    expect text_of(tab, "#hindrance") == "It needs a name of 1 to 30 characters."
  }

  for name in ["a".repeat(30), "🐑".repeat(30)] {
    tab.type("Name", name)
    expect tab.is_enabled("Walk in it") and text_of(tab, "#hindrance") == ""
  }

  tab.press_in("Name", "enter")
  expect text_of(tab, ".paper h2") == "A map of {"🐑".repeat(30)}"
    and tab.count(css("dialog[open]")) == 0
}

test "a world in pieces can't be walked in, and the board is kept as its squares change" {
  set_time_limit(2m)
  tab = open_board()
  tab.type("Name", "Apart")
  draw(tab, "R top-R bottom, R right-R left, F top-F bottom, F right-F left")
  expect text_of(tab, "#outlook, #hindrance")
    == "This falls into separate pieces. | Join the pieces into one first."
  expect tab.is_disabled("Walk in it") and tab.count(css(".post")) == 0
  tab.click("1 square")
  expect text_of(tab, "#outlook") == "This would be a doughnut." and tab.is_enabled("Walk in it")
  tab.click("2 squares")
  expect text_of(tab, "#outlook") == "4 edges still need a partner."
    and tab.is_disabled("Walk in it")
  tab.reload()
  go_to(tab, "Make a world")
  expect tab.value("Name") == "Apart" and tab.count(css("dialog .square")) == 2
  expect text_of(tab, ".ends") == "R top R bottom | R right R left"
}

test "the same world is resumed however it's drawn, and a turned copy is a new one" {
  set_time_limit(2m)
  tab = open_page()
  make(tab, "Loop", 1, "R top-R bottom, R right~R left")
  expect text_of(tab, "#sighting, #tally") == "The village. The R is upright. | 0 of 2 joins"
  walk(tab, "right")
  expect text_of(tab, "#daylight, #sighting")
    == "Day 1 · 5 crossings left | The village. The R is mirrored and upside down."
  make(tab, " Loop ", 1, "R left~R right, R bottom-R top")
  expect text_of(tab, "#daylight") == "Day 1 · 5 crossings left"
  expect own_worlds(tab) == "Loop | Day 1 · 5 crossings left"
  make(tab, "Loop", 1, "R top~R bottom, R right-R left")
  expect own_worlds(tab)
    == "Loop (2) | Day 1 · 6 crossings left | Loop (1) | Day 1 · 5 crossings left"
  walk(tab, "right")
  expect text_of(tab, "#sighting") == "The village. The R is upright."
}

test "a world's surface is listed once it has stars, and it leads on to the board" {
  set_time_limit(2m)
  tab = open_page()
  make(tab, "Loop", 1, "R top-R bottom, R right~R left")
  draw(tab, "R top-R bottom, R right~R left")
  expect own_worlds(tab) == "Loop | Day 1 · 6 crossings left"
  tab.click("Check my map")
  expect own_worlds(tab) == "Loop | It's a Klein bottle."
  tab.click("Make a world")
  expect text_of(tab, "#outlook") == "This would be a Klein bottle."
  click_all(tab, "Walk in it, Start afresh, Clear it all")
  expect text_of(tab, "#tally") == "0 of 2 joins"
    and own_worlds(tab) == "Loop | It's a Klein bottle."
}
