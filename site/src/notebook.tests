// The notebook, the crossing that a clue marks in it, and the room that a clue takes.
import test_tabs { BrowserTab, css, wait }
import ./helpers { click_all, draw, go_to, make, open_page, text_of, walk }

with test_tabs

test "the notebook shows each field as it looked then" {
  set_time_limit(2m)
  tab = open_page()
  walk(tab, "right up left")
  tab.click("Plant sign F")
  expect text_of(tab, ".notebook li") == "Day 1 | 1 | 2 | 3"
  expect tab.name_of(css("li:nth-child(3) .step.going-top")) == "Crossing 2, up"
  expect tab.count(css(".notebook li:nth-child(2) .sketch")) == 0
  expect tab.attribute(css("li:nth-child(3) .sketch"), "transform") == "rotate(180) scale(1 1)"
  expect tab.name_of(css("li:nth-child(4) .tile")) == "A meadow. The F is upright."
}

test "the keyboard can go back to the notebook's first page, without spending daylight" {
  set_time_limit(2m)
  tab = open_page()
  walk(tab, "up up up up up up up up")
  first_page = css(".notebook li:first-child")
  expect tab.bounding_box(first_page).x < 0.0
  tab.press_in("Walk left", "tab")
  for _ in 0..8 { tab.press("left") }
  expect text_of(tab, "#daylight") == "Day 1 · 1 crossing left"
  expect tab.bounding_box(first_page).x > tab.bounding_box(css(".notebook")).x
}

const marked = ".notebook [aria-current=true]"

fn is_in_sight(tab: BrowserTab, selector: Str) -> Bool {
  (note, pane) = (tab.bounding_box(css(selector)), tab.bounding_box(css(".notebook")))
  note.x >= pane.x and note.x + note.width <= pane.x + pane.width
}

// The walk is too long for the notebook to show, and its first crossing disagrees with the map.
fn get_a_clue(width: Int, height: Int) -> BrowserTab {
  tab = open_page()
  tab.resize(width, height)
  go_to(tab, "Wits End")
  walk(tab, "right")
  tab.click("Plant sign F")
  walk(tab, "left right ".repeat(7))
  draw(tab, "R top~G top, R right~J left, R bottom~R left, F top~J top")
  draw(tab, "F right-G left, F bottom~G right, F left-J bottom, G bottom-J right")
  expect tab.count(css(marked)) == 0 and not is_in_sight(tab, ".notebook li:nth-child(2)")
  tab.click("Check my map")
  wait(1s)
  tab
}

test "the crossing that a clue names is marked and in sight, until the clue goes" {
  set_time_limit(2m)
  tab = get_a_clue(1280, 800)
  expect text_of(tab, "#objection").contains("crossing 1,")
  expect text_of(tab, marked) == "1" and is_in_sight(tab, marked)
  expect tab.name_of(css("{marked} .step")) == "Crossing 1, right, which the clue names"
  tab.reload()
  wait(1s)
  expect text_of(tab, marked) == "1" and is_in_sight(tab, marked)
  tab.click("Rub out join 2")
  expect text_of(tab, "#objection") == "" and tab.count(css(marked)) == 0
  expect tab.name_of(css("li:nth-child(2) .step")) == "Crossing 1, right"
}

test "at 1280 by 800 a clue leaves all of the button in the window, and covers no join" {
  set_time_limit(2m)
  tab = get_a_clue(1280, 800)
  button = tab.bounding_box("Check my map")
  expect button.y + button.height <= 800.0 and tab.bounding_box(css("h1")).y > 0.0
  expect not tab.bounding_box(css(".paper footer")).overlaps(tab.bounding_box(css(".joins")))
}

test "the button stays in the window under the longest name too, and beside a notice" {
  set_time_limit(2m)
  joins = "R top-G left, R right-F top, R bottom-G bottom, R left-J left, F right-G right, F bottom-J top, F left-G top, J right-J bottom"
  tab = open_page(at: "/#damaged")
  tab.resize(1280, 800)
  make(tab, "W".repeat(30), 4, joins)
  draw(tab, joins.replace("J right-", "J right~"))
  tab.click("Check my map")
  tab.scroll_by(css("#objection"), 0.0, -2000.0)
  wait(1s)
  button = tab.bounding_box("Check my map")
  expect tab.is_visible(css("#objection"))
    and button.y + button.height <= tab.bounding_box(css(".toast")).y
  tab.focus("Twist join 8")
  expect not tab.bounding_box("Twist join 8").overlaps(tab.bounding_box(css(".paper footer")))
}

test "on a phone the clue stays in the window, and walking on turns the notebook to its end" {
  set_time_limit(2m)
  tab = get_a_clue(360, 640)
  expect is_in_sight(tab, marked)
  expect 0.0 < tab.bounding_box(css("#objection")).y < 600.0
  tab.press("z")
  wait(1s)
  expect text_of(tab, marked) == "1" and is_in_sight(tab, ".notebook li:last-child")
}

test "the mark is on the crossing and not on the morning after, and only if a clue names one" {
  set_time_limit(2m)
  tab = open_page()
  go_to(tab, "Much Contrary")
  draw(tab, "R top-R bottom, R right-R left")
  tab.click("Check my map")
  walk(tab, "up up up up up")
  expect tab.is_visible(css("#objection")) and tab.count(css(marked)) == 0
  walk(tab, "right")
  tab.press("z")
  expect text_of(tab, "#objection").contains("crossing 6,") and text_of(tab, marked) == "6"
}

test "after two nights, the clue, its mark and the score all count the same crossings" {
  set_time_limit(2m)
  tab = open_page()
  go_to(tab, "Much Contrary")
  for _ in 0..2 {
    walk(tab, "up up up up up up")
    tab.click("Sleep till morning")
  }

  walk(tab, "right")
  expect text_of(tab, "#daylight") == "Day 3 · 5 crossings left"
  draw(tab, "R top-R bottom, R right-R left")
  tab.click("Check my map")
  expect text_of(tab, "#objection")
    .contains("Look again at crossing 13, which shows that the twist is wrong at R right.")
  expect text_of(tab, marked) == "13"
  click_all(tab, "Twist join 2, Check my map")
  expect tab.name_of(css("#feat .stars")) == "1 of 3 stars"
  expect text_of(tab, "#feat").ends_with(" 13 crossings over 3 days, after 1 wrong map")
}
