import test_tabs { wait }
import ./helpers { open_page, corners_of_r, walk }

with test_tabs

test "you come back to the village upside down, and retracing your steps rights it" {
  tab = open_page()
  wait(1s)
  expect corners_of_r(tab) == [(87, -133)]
  walk(tab, "right")
  expect corners_of_r(tab) == []
  walk(tab, "up")
  expect corners_of_r(tab) == [(-87, 133)]
  walk(tab, "down left")
  expect corners_of_r(tab) == [(87, -133)]
}
