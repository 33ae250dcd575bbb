// Going from one place to another, and giving up a parish for a new one.
import test_tabs { css, wait }
import ./helpers { corners_of_r, draw, go_to, open_page, text_of, title_of, walk }

with test_tabs

test "each village keeps its own walk and its own map" {
  set_time_limit(2m)
  tab = open_page()
  walk(tab, "right")
  draw(tab, "R right-F left")
  tab.click("F top")
  go_to(tab, "Much Contrary")
  expect text_of(tab, "#tally") == "0 of 2 joins"
    and tab.count(css(".edge[aria-pressed=true]")) == 0
  walk(tab, "right")
  expect text_of(tab, "#sighting") == "The village. The R is mirrored and upside down."
  expect corners_of_r(tab) == [(87, 133)]
  expect text_of(tab, "#daylight") == "Day 1 · 5 crossings left"
  go_to(tab, "Hitherby")
  expect text_of(tab, ".ends") == "R right F left"
  expect text_of(tab, "#daylight") == "Day 1 · 8 crossings left"
}

test "steps that were waiting don't carry over to another village" {
  set_time_limit(2m)
  tab = open_page(is_animated: true)
  for _ in 0..6 { tab.press("right") }
  go_to(tab, "Much Contrary")
  wait(3s)
  expect text_of(tab, "#daylight") == "Day 1 · 6 crossings left"
  expect corners_of_r(tab) == [(87, -133)]
}

test "an uncharted parish can be left and come back to" {
  set_time_limit(2m)
  tab = open_page()
  go_to(tab, "3 fields")
  title = title_of(tab)
  walk(tab, "up")
  go_to(tab, "Hitherby")
  go_to(tab, title)
  expect text_of(tab, "#tally") == "0 of 6 joins"
  expect text_of(tab, "#daylight") == "Day 1 · 11 crossings left"
}

test "a new parish only replaces one that has been begun if the player gives that up" {
  set_time_limit(2m)
  tab = open_page()
  go_to(tab, "2 fields")
  go_to(tab, "3 fields")
  title = title_of(tab)
  walk(tab, "up")
  go_to(tab, "4 fields")
  expect text_of(tab, "dialog.confirm").starts_with("Give up {title}?")
  tab.click("Cancel")
  expect text_of(tab, "#daylight, #tally") == "Day 1 · 11 crossings left | 0 of 6 joins"
  tab.click("4 fields")
  tab.click("Give it up")
  expect text_of(tab, "#daylight, #tally") == "Day 1 · 15 crossings left | 0 of 8 joins"
  expect tab.count(css("dialog[open]")) == 0
}

test "going on from Wits End doesn't throw away a half-mapped parish without asking" {
  set_time_limit(2m)
  tab = open_page()
  go_to(tab, "3 fields")
  title = title_of(tab)
  walk(tab, "up")
  draw(tab, "R top-F top")
  go_to(tab, "Wits End")
  draw(tab, "R right-F left, R top-G bottom, R bottom~R left, F top-J bottom")
  draw(tab, "F right-G top, F bottom~J right, G left-J top, G right-J left")
  tab.click("Check my map")
  tab.click("On to an uncharted parish")
  tab.press("escape")
  go_to(tab, title)
  expect text_of(tab, "#daylight, .ends") == "Day 1 · 11 crossings left | R top F top"
  go_to(tab, "Wits End")
  tab.click("On to an uncharted parish")
  tab.click("Give it up")
  expect text_of(tab, "#daylight, #tally") == "Day 1 · 15 crossings left | 0 of 8 joins"
}

test "going on from a mapped parish asks nothing, and deals a new one of the same size" {
  set_time_limit(2m)
  tab = open_page(save: `{"place": {"uncharted": [2, 7]}, "uncharted": {"uncharted": [2, 7]}}`)
  draw(tab, "R top-R left, R right-F left, R bottom-F right, F top-F bottom")
  tab.click("Check my map")
  expect text_of(tab, "#discovery, .reasons strong")
    == "You've been walking on a doughnut | 2 posts − 4 joins + 2 fields = 0"
  tab.click("On to an uncharted parish")
  expect tab.count(css("dialog[open]")) == 0
  expect text_of(tab, "#daylight, #tally") == "Day 1 · 9 crossings left | 0 of 4 joins"
}
