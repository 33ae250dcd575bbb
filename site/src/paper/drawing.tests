import test_tabs { BoundingBox, BrowserTab, css }
import ../helpers { draw, go_to, open_page }

with test_tabs

// The numbers of the joins whose marks have something painted over them. A thread is taken to fill
// its whole box.
fn covered_marks(tab: BrowserTab, numbers: [Int]) -> List<Int> {
  painted = tab.bounding_boxes(css(".drawing :is(path, circle, rect, button)"))
  numbers.filter(number => {
    mark = tab.bounding_box(css(".ink-{number - 1} .twist"))
    at = painted.find(mark) else panic("a mark is a path")
    painted[at + 1..].any(later => later.overlaps(mark))
  })
}

test "five twists on a crowded map all show whole" {
  set_time_limit(2m)
  tab = open_page()
  go_to(tab, "Wits End")
  draw(tab, "R top~G top, R right~J left, R bottom~R left, F top~J top")
  draw(tab, "F right-G left, F bottom~G right, F left-J bottom, G bottom-J right")
  expect tab.count(css(".twist")) == 5
  expect covered_marks(tab, [1, 2, 3, 4, 6]) == []
}
