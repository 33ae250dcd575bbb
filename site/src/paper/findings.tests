// What "Check my map" says of a right map, and of a wrong one.
import test_tabs { css }
import ../helpers { draw, go_to, open_page, text_of, walk }

with test_tabs

test "a map of Hitherby is accepted, with the meadow drawn upside down, and it's a sphere" {
  set_time_limit(2m)
  tab = open_page()
  walk(tab, "up")
  draw(tab, "R top-F bottom, R right-F right, R bottom-F top")
  expect tab.is_disabled("Check my map")
  draw(tab, "R left-F left")
  tab.click("Check my map")
  expect text_of(tab, "#discovery") == "You've been walking on a sphere"
    and tab.is_focused(css("#discovery"))
  expect text_of(tab, "#feat").ends_with("1 crossing in one day, right first time")
  expect tab.name_of(css("#feat .stars")) == "3 of 3 stars" and tab.is_disabled("R top")
  expect tab.texts(css(".reasons li")) == [
    "Glue the edges, and the 8 corners meet at 4 posts, lettered on your map. 4 posts − 4 joins + 2 fields = 2",
    "No walk brings you home mirrored, so the world has two sides.",
    "The only closed surface with two sides and a count of 2 is a sphere.",
  ]

  // The corners go clockwise from the top right, and are those of the map as it was drawn.
  expect text_of(tab, ".post") == "a | b | c | d | b | a | d | c"
  tab.click("On to Much Contrary")
  expect text_of(tab, ".paper h2") == "A map of Much Contrary"
  tab.click("Villages")
  expect tab.texts(css(".teaser")).first() == "It's a sphere."
}

test "a missing twist is pointed out, and mending it finds a Klein bottle" {
  set_time_limit(2m)
  tab = open_page()
  go_to(tab, "Much Contrary")
  draw(tab, "R top-R bottom, R right-R left")
  tab.click("Check my map")
  expect text_of(tab, "#objection")
    .ends_with("that you haven't yet walked from one sign to another.")
  expect tab.is_disabled("Check my map")
  walk(tab, "up right")
  expect text_of(tab, "#advice").ends_with("so press Twist on its join.")
  expect text_of(tab, "#objection")
    == "That map isn't this world. It would fold up into a doughnut. Look again at crossing 2, which shows that the twist is wrong at R right. This goes by the letters as they're printed on your map."
  tab.click("Twist join 2")
  expect text_of(tab, "#objection") == ""
  tab.click("Check my map")
  tab.reload()
  expect text_of(tab, "#discovery") == "You've been walking on a Klein bottle"
  expect text_of(tab, "#feat").ends_with("2 crossings in one day, after 1 wrong map")
  expect tab.name_of(css("#feat .stars")) == "2 of 3 stars"
  expect text_of(tab, ".reasons strong") == "1 post − 2 joins + 1 field = 0"
  expect tab.texts(css(".reasons li"))[1]
    .starts_with("Start with the R upright and walk right. You")
}

test "a map in two pieces is turned down without being named" {
  set_time_limit(2m)
  tab = open_page()
  draw(tab, "R top-R bottom, R right-R left, F top-F bottom, F right-F left")
  tab.click("Check my map")
  expect text_of(tab, "#objection")
    == "That map isn't this world. It falls into separate pieces, and every field here can be reached on foot."
}

test "a clue says that it goes by the letters, since it may blame a turned field's right join" {
  set_time_limit(2m)
  tab = open_page()
  walk(tab, "right")
  tab.click("Plant sign F")
  walk(tab, "up up left up")
  draw(tab, "R top-F bottom, R right-F right, R bottom~F top, R left-F left")
  tab.click("Check my map")
  expect text_of(tab, "#objection")
    == "That map isn't this world. It would fold up into a projective plane. Look again at crossing 1, which left R by its right edge and came out somewhere else. This goes by the letters as they're printed on your map."
  tab.click("Twist join 3")
  tab.click("Check my map")
  expect text_of(tab, "#discovery") == "You've been walking on a sphere"
}

test "a map that's finished on the second day wins two stars, here and in the list of villages" {
  set_time_limit(2m)
  tab = open_page()
  go_to(tab, "Much Contrary")
  walk(tab, "up up up up up up")
  tab.click("Sleep till morning")
  draw(tab, "R top-R bottom, R right~R left")
  tab.click("Check my map")
  expect text_of(tab, "#feat").ends_with("6 crossings over 2 days, right first time")
  expect tab.name_of(css("#feat .stars")) == "2 of 3 stars" and tab.count(css("#feat .won")) == 2
  tab.click("Villages")
  expect tab.name_of(css("[aria-label='Much Contrary'] .stars")) == "2 of 3 stars"
}
