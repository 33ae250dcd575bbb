// The list under Villages: what its entries say, how your worlds are labeled, and "Remove".
import test_tabs { css, wait }
import ./helpers {
  click_all, corners_of_r, doughnut, draw, go_to, loop_link, make, open_link, open_page, own_worlds,
  send, store_game, text_of, turned_loop_link, walk,
}
import ./rules/journey { Journey }
import ./rules/link { code_of }
import ./rules/samples { dealt }
import ./rules/villages { Village }

with test_tabs

test "no village is named before it has been mapped, even after a wrong map" {
  set_time_limit(2m)
  tab = open_page()
  go_to(tab, "Much Contrary")
  draw(tab, "R top-R bottom, R right-R left")
  tab.click("Check my map")
  wait(500ms)
  expect not tab.has_text(css("body"), "Klein") and corners_of_r(tab) == [(87, -133)]
  tab.click("Villages")
  expect tab.texts(css(".teaser")) == Village.all.map(village => Text(village.teaser))
}

test "three hundred worlds are all listed, newest first, and the oldest can be walked in" {
  set_time_limit(5m)
  var collected = Journey()
  for seed in 1..=300 { collected.travel(:made(dealt("World {seed}", 4, seed))) }
  tab = open_page()
  store_game(tab, collected)
  tab.visit("/#{code_of(dealt("World 301", 4, 301))}")
  tab.reload()
  tab.click("Villages")
  expect tab.texts(css(".worlds strong")) == List.filled_by(301, i => "World {301 - i}")
  tab.click("World 1")
  walk(tab, "up")
  expect text_of(tab, "#daylight, .paper h2") == "Day 1 · 14 crossings left | A map of World 1"
}

test "removing a world asks first, and forgets its stars, but only moves you if you were in it" {
  set_time_limit(2m)
  tab = open_page()
  make(tab, "One", 1, doughnut)
  draw(tab, doughnut)
  tab.click("Check my map")
  make(tab, "Two", 1, doughnut)
  walk(tab, "right")
  go_to(tab, "Remove One")
  expect text_of(tab, "dialog.confirm").starts_with("Remove One?")
  tab.press("escape")
  expect text_of(tab, ".worlds strong") == "Two | One"
  click_all(tab, "Remove One, Remove it")
  expect text_of(tab, ".worlds strong") == "Two" and tab.is_focused(css("#your-worlds"))
  tab.click("Close")
  expect text_of(tab, "#daylight, .paper h2") == "Day 1 · 5 crossings left | A map of Two"
  make(tab, "One", 1, doughnut)
  expect own_worlds(tab) == "One | Day 1 · 6 crossings left | Two | Day 1 · 5 crossings left"
}

test "steps that were waiting in a world that's removed aren't taken in Hitherby" {
  set_time_limit(2m)
  tab = open_page(is_animated: true)
  make(tab, "One", 1, doughnut)
  for _ in 0..6 { tab.press("right") }
  click_all(tab, "Villages, Remove One, Remove it, Close")
  wait(6s)
  expect text_of(tab, "#daylight, .paper h2") == "Day 1 · 9 crossings left | A map of Hitherby"
}

test "two worlds of one name are numbered, until one is removed" {
  set_time_limit(2m)
  tab = open_page(at: loop_link)
  draw(tab, "R top-R bottom, R right~R left")
  tab.click("Check my map")
  open_link(tab, turned_loop_link)
  draw(tab, "R top~R bottom, R right-R left")
  tab.click("Check my map")
  expect own_worlds(tab) == "Loop (2) | It's a Klein bottle. | Loop (1) | It's a Klein bottle."
  expect text_of(tab, ".paper h2") == "A map of Loop"
  go_to(tab, "Remove Loop (1)")
  expect text_of(tab, "dialog.confirm").starts_with("Remove Loop (1)?")
  click_all(tab, "Remove it, Close")
  expect own_worlds(tab) == "Loop | It's a Klein bottle." and send(tab) == turned_loop_link
}

test "a number is skipped if it would give another world's name" {
  set_time_limit(2m)
  tab = open_page(at: loop_link)
  for link in ["/#w5afc9332cd2066c933c0552b9e-d9c27714", turned_loop_link] { open_link(tab, link) }
  for _ in 0..2 {
    tab.reload()
    tab.click("Villages")
    expect text_of(tab, ".worlds strong") == "Loop (3) | Loop (1) | Loop (2)"
  }

  tab.click("Loop (2)")
  expect send(tab) == loop_link
}
