// "Start afresh": its question, and what it clears. What another tab sees is in two_tabs.tests.
import test_tabs { css, wait }
import ./helpers { click_all, draw, open_page, text_of, walk }

with test_tabs

test "starting afresh asks first, and the arrow keys rest while it does" {
  set_time_limit(2m)
  tab = open_page()
  walk(tab, "up")
  draw(tab, "R top-F top")
  tab.click("Start afresh")
  tab.press("up")
  tab.click("Cancel")
  expect text_of(tab, "#daylight, #tally") == "Day 1 · 8 crossings left | 1 of 4 joins"
  click_all(tab, "Start afresh, Clear it all")
  expect text_of(tab, "#daylight, #tally") == "Day 1 · 9 crossings left | 0 of 4 joins"
}

test "starting afresh lets go of an edge" {
  set_time_limit(2m)
  tab = open_page()
  click_all(tab, "Walk right, R top, Start afresh, Clear it all, F left")

  expect text_of(tab, "#tally") == "0 of 4 joins"
  expect tab.name_of(css(".edge[aria-pressed=true]")) == "F left"
}

test "whatever was under way, a fresh start leaves the page as it was on the first visit" {
  set_time_limit(2m)
  tab = open_page(is_animated: true)
  first_visit = tab.screen()
  leftovers = [
    "R top",
    "Walk up, Walk up, Walk up, F left",
    "R top, F top, Twist join 1, R top",
    "R top, F top, Rub out join 1, F right",
    "Spell out each crossing, R left",
    "R top, R left, R right, R bottom, F top, F left, F right, F bottom, Check my map, F top",
  ].filter(clicks => {
    tab.reload()
    click_all(tab, "{clicks}, Start afresh, Clear it all")
    wait(3s)
    tab.screen() != first_visit
  })

  expect leftovers == []
}
