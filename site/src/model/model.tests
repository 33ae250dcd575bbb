import test_tabs { BrowserTab, css, wait }
import ../helpers { draw, go_to, open_page, text_of }

with test_tabs

fn open_doughnut() -> BrowserTab {
  tab = open_page()
  go_to(tab, "Long Rounding")
  draw(tab, "R right-F left, R left-F right, R top-F bottom, R bottom-F top")
  tab.click("Check my map")
  wait(500ms)
  tab
}

test "a doughnut's model has a hole, until it's dragged edge on" {
  set_time_limit(2m)
  tab = open_doughnut()
  model = css("#model")
  expect tab.name_of(model) == "A model of a doughnut"
  expect tab.color_at(model, 100.0, 100.0).a == 0 and tab.color_at(model, 165.0, 100.0).a == 255
  tab.point_at(model, 60.0, 100.0)
  tab.pointer_down()
  tab.point_at(model, 145.0, 100.0)
  tab.pointer_up()
  tab.point_at(model, 60.0, 100.0)
  wait(500ms)
  expect tab.color_at(model, 100.0, 100.0).a == 255 and tab.color_at(model, 165.0, 100.0).a == 0
}

test "the keyboard can turn the model edge on too, and the walker stays put" {
  set_time_limit(2m)
  tab = open_doughnut()
  model = css("#model")
  tab.press("shift+tab")
  for _ in 0..5 { tab.press("right") }
  wait(500ms)
  expect tab.color_at(model, 100.0, 100.0).a == 255 and tab.color_at(model, 165.0, 100.0).a == 0
  expect text_of(tab, "#daylight") == "Day 1 · 9 crossings left"
}
