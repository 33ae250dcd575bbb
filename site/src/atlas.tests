import test_tabs { css, wait }
import ./helpers {
  click_all, corners_of_r, doughnut, draw, go_to, loop_link, make, open_link, open_page, own_worlds,
  send, text_of, title_of, turned_loop_link, walk,
}
import ./rules/villages { Village }

with test_tabs

test "each village keeps its own walk and its own map" {
  set_time_limit(2m)
  tab = open_page()
  walk(tab, "right")
  draw(tab, "R right-F left")
  tab.click("F top")
  go_to(tab, "Much Contrary")
  expect text_of(tab, "#tally") == "0 of 2 joins"
    and tab.count(css(".edge[aria-pressed=true]")) == 0
  walk(tab, "right")
  expect text_of(tab, "#sighting") == "The village. The R is mirrored and upside down."
  expect corners_of_r(tab) == [(87, 133)]
  expect text_of(tab, "#daylight") == "Day 1 · 5 crossings left"
  go_to(tab, "Hitherby")
  expect text_of(tab, ".ends") == "R right F left"
  expect text_of(tab, "#daylight") == "Day 1 · 8 crossings left"
}

test "steps that were waiting don't carry over to another village" {
  set_time_limit(2m)
  tab = open_page(is_animated: true)
  for _ in 0..6 { tab.press("right") }
  go_to(tab, "Much Contrary")
  wait(3s)
  expect text_of(tab, "#daylight") == "Day 1 · 6 crossings left"
  expect corners_of_r(tab) == [(87, -133)]
}

test "an uncharted parish can be left and come back to" {
  set_time_limit(2m)
  tab = open_page()
  go_to(tab, "3 fields")
  title = title_of(tab)
  walk(tab, "up")
  go_to(tab, "Hitherby")
  go_to(tab, title)
  expect text_of(tab, "#tally") == "0 of 6 joins"
  expect text_of(tab, "#daylight") == "Day 1 · 11 crossings left"
}

test "no village is named before it has been mapped, even after a wrong map" {
  set_time_limit(2m)
  tab = open_page()
  go_to(tab, "Much Contrary")
  draw(tab, "R top-R bottom, R right-R left")
  tab.click("Check my map")
  wait(500ms)
  expect not tab.has_text(css("body"), "Klein") and corners_of_r(tab) == [(87, -133)]
  tab.click("Villages")
  expect tab.texts(css(".teaser")) == Village.all.map(village => Text(village.teaser))
}

test "going on from Wits End doesn't throw away a half-mapped parish without asking" {
  set_time_limit(2m)
  tab = open_page()
  go_to(tab, "3 fields")
  title = title_of(tab)
  walk(tab, "up")
  draw(tab, "R top-F top")
  go_to(tab, "Wits End")
  draw(tab, "R right-F left, R top-G bottom, R bottom~R left, F top-J bottom")
  draw(tab, "F right-G top, F bottom~J right, G left-J top, G right-J left")
  tab.click("Check my map")
  tab.click("On to an uncharted parish")
  tab.press("escape")
  go_to(tab, title)
  expect text_of(tab, "#daylight, .ends") == "Day 1 · 11 crossings left | R top F top"
  go_to(tab, "Wits End")
  tab.click("On to an uncharted parish")
  tab.click("Give it up")
  expect text_of(tab, "#daylight, #tally") == "Day 1 · 15 crossings left | 0 of 8 joins"
}

test "a new parish only replaces one that has been begun if the player gives that up" {
  set_time_limit(2m)
  tab = open_page()
  go_to(tab, "2 fields")
  go_to(tab, "3 fields")
  title = title_of(tab)
  walk(tab, "up")
  go_to(tab, "4 fields")
  expect text_of(tab, "dialog.confirm").starts_with("Give up {title}?")
  tab.click("Cancel")
  expect text_of(tab, "#daylight, #tally") == "Day 1 · 11 crossings left | 0 of 6 joins"
  tab.click("4 fields")
  tab.click("Give it up")
  expect text_of(tab, "#daylight, #tally") == "Day 1 · 15 crossings left | 0 of 8 joins"
  expect tab.count(css("dialog[open]")) == 0
}

test "removing a world asks first, and forgets its stars, but only moves you if you were in it" {
  set_time_limit(2m)
  tab = open_page()
  make(tab, "One", 1, doughnut)
  draw(tab, doughnut)
  tab.click("Check my map")
  make(tab, "Two", 1, doughnut)
  walk(tab, "right")
  go_to(tab, "Remove One")
  expect text_of(tab, "dialog.confirm").starts_with("Remove One?")
  tab.press("escape")
  expect text_of(tab, ".worlds strong") == "Two | One"
  click_all(tab, "Remove One, Remove it")
  expect text_of(tab, ".worlds strong") == "Two" and tab.is_focused(css("#your-worlds"))
  tab.click("Close")
  expect text_of(tab, "#daylight, .paper h2") == "Day 1 · 5 crossings left | A map of Two"
  make(tab, "One", 1, doughnut)
  expect own_worlds(tab) == "One | Day 1 · 6 crossings left | Two | Day 1 · 5 crossings left"
}

test "steps that were waiting in a world that's removed aren't taken in Hitherby" {
  set_time_limit(2m)
  tab = open_page(is_animated: true)
  make(tab, "One", 1, doughnut)
  for _ in 0..6 { tab.press("right") }
  click_all(tab, "Villages, Remove One, Remove it, Close")
  wait(6s)
  expect text_of(tab, "#daylight, .paper h2") == "Day 1 · 9 crossings left | A map of Hitherby"
}

test "two worlds of one name are numbered, until one is removed" {
  set_time_limit(2m)
  tab = open_page(at: loop_link)
  draw(tab, "R top-R bottom, R right~R left")
  tab.click("Check my map")
  open_link(tab, turned_loop_link)
  draw(tab, "R top~R bottom, R right-R left")
  tab.click("Check my map")
  expect own_worlds(tab) == "Loop (2) | It's a Klein bottle. | Loop (1) | It's a Klein bottle."
  expect text_of(tab, ".paper h2") == "A map of Loop"
  go_to(tab, "Remove Loop (1)")
  expect text_of(tab, "dialog.confirm").starts_with("Remove Loop (1)?")
  click_all(tab, "Remove it, Close")
  expect own_worlds(tab) == "Loop | It's a Klein bottle." and send(tab) == turned_loop_link
}

test "a number is skipped if it would give another world's name" {
  set_time_limit(2m)
  tab = open_page(at: loop_link)
  for link in ["/#w5afc9332cd2066c933c0552b9e-d9c27714", turned_loop_link] { open_link(tab, link) }
  for _ in 0..2 {
    tab.reload()
    tab.click("Villages")
    expect text_of(tab, ".worlds strong") == "Loop (3) | Loop (1) | Loop (2)"
  }

  tab.click("Loop (2)")
  expect send(tab) == loop_link
}
