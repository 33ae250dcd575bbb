import test_tabs { css }
import ./helpers { open_page, text_of, walk }

with test_tabs

test "the notebook shows each field as it looked then" {
  set_time_limit(2m)
  tab = open_page()
  walk(tab, "right up left")
  tab.click("Plant sign F")
  expect text_of(tab, ".notebook li") == "Day 1 | 1 | 2 | 3"
  expect tab.name_of(css("li:nth-child(3) .step.going-top")) == "Crossing 2, up"
  expect tab.count(css(".notebook li:nth-child(2) .sketch")) == 0
  expect tab.attribute(css("li:nth-child(3) .sketch"), "transform") == "rotate(180) scale(1 1)"
  expect tab.name_of(css("li:nth-child(4) .tile")) == "A meadow. The F is upright."
}

test "the keyboard can go back to the notebook's first page, without spending daylight" {
  set_time_limit(2m)
  tab = open_page()
  walk(tab, "up up up up up up up up")
  first_page = css(".notebook li:first-child")
  expect tab.bounding_box(first_page).x < 0.0
  tab.press_in("Walk left", "tab")
  for _ in 0..8 { tab.press("left") }
  expect text_of(tab, "#daylight") == "Day 1 · 1 crossing left"
  expect tab.bounding_box(first_page).x > tab.bounding_box(css(".notebook")).x
}
