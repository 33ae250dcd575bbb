import test_tabs { css, wait }
import ../helpers { draw, go_to, open_page }

with test_tabs

test "a doughnut's model has a hole, until it's dragged edge on" {
  set_time_limit(2m)
  tab = open_page()
  go_to(tab, "Long Rounding")
  draw(tab, "R right-F left, R left-F right, R top-F bottom, R bottom-F top")
  tab.click("Check my map")
  wait(500ms)
  model = css("#model")
  expect tab.name_of(model) == "A model of a doughnut"
  expect tab.color_at(model, 100.0, 100.0).a == 0 and tab.color_at(model, 165.0, 100.0).a == 255
  tab.point_at(model, 60.0, 100.0)
  tab.pointer_down()
  tab.point_at(model, 145.0, 100.0)
  tab.pointer_up()
  tab.point_at(model, 60.0, 100.0)
  wait(500ms)
  expect tab.color_at(model, 100.0, 100.0).a == 255 and tab.color_at(model, 165.0, 100.0).a == 0
}
