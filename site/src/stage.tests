import test_tabs { css, wait }
import ./helpers { go_to, open_page, text_of }

with test_tabs

test "the arrow for walking up can be tapped on a phone that's held sideways" {
  set_time_limit(2m)
  tab = open_page()
  go_to(tab, "Wits End")
  tab.resize(844, 390)
  wait(500ms)
  arrow = tab.bounding_box("Walk up")
  expect not tab.bounding_box(css(".daylight")).overlaps(arrow)
  tab.tap("Walk up")
  expect text_of(tab, "#daylight") == "Day 1 · 14 crossings left"
}
