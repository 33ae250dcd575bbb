// The twists' marks, as the page paints them. Where they go is in twists.tests.
import random
import test_tabs { BrowserTab, css }
import ../helpers { draw, go_to, open_page, store_game }
import ../rules/chart { FieldCount }
import ../rules/journey { Place }
import ../rules/samples { journey_in }

with test_tabs

// The numbers of the joins whose marks have something painted over them. A thread is taken to fill
// its whole box.
fn covered_marks(tab: BrowserTab, numbers: [Int]) -> List<Int> {
  painted = tab.bounding_boxes(css(".drawing :is(path, circle, rect, button)"))
  numbers.filter(number => {
    mark = tab.bounding_box(css(".ink-{number - 1} .twist"))
    at = painted.find(mark) else panic("a mark is a path")
    painted[at + 1..].any(later => later.overlaps(mark))
  })
}

test "five twists on a crowded map all show whole" {
  set_time_limit(2m)
  tab = open_page()
  go_to(tab, "Wits End")
  draw(tab, "R top~G top, R right~J left, R bottom~R left, F top~J top")
  draw(tab, "F right-G left, F bottom~G right, F left-J bottom, G bottom-J right")
  expect tab.count(css(".twist")) == 5
  expect covered_marks(tab, [1, 2, 3, 4, 6]) == []
}

// Has the page show these joins, in this order, and expects a whole mark on each that's twisted.
fn expect_marks(tab: BrowserTab, place: Place, joins: [Join], is_checked: Bool) {
  store_game(tab, journey_in(place, joins: joins, is_checked: is_checked))
  expect tab.is_visible(css("#discovery")) == is_checked
  if not is_checked {
    // This selects an edge, and pulls a loose thread across the paper.
    tab.click("R top")
    tab.hover(css(".edge:last-of-type"))
    expect tab.count(css(".loose")) == 1
  }

  twisted = List.filled_by(joins.size, i => i).filter(i => joins[i].is_twisted)
  expect tab.count(css(".twist")) == twisted.size
  expect covered_marks(tab, twisted.map(i => i + 1)) == []

  sheet = tab.bounding_box(css(".drawing"))
  zoom = sheet.width / layout.size(place.world().field_count()).x
  for i in twisted {
    mark = tab.bounding_box(css(".ink-{i} .twist"))
    middle = Vector {
      x: mark.x + mark.width / 2.0 - sheet.x,
      y: mark.y + mark.height / 2.0 - sheet.y,
    }

    expect is_on(layout.route(joins[i], i), middle / zoom)
  }
}

fn is_on(route: [Vector], point: Vector) -> Bool {
  List
    .filled_by(route.size - 1, i => (route[i], route[i + 1]))
    .any(
      ((from, to)) => (point - from).length() + (to - point).length() < (to - from).length() + 0.01
    )
}

test "on any map, draft or accepted, each twist has a whole mark on its own thread" {
  set_time_limit(5m)
  (tab, count) = (open_page(), each<FieldCount>(1, 2, 3, 4))
  tab.resize(each(320, 1280), 800)
  var rng = random.new(count)
  for seed in 1..=2 * count {
    place = Place.uncharted(count, seed)
    var joins = place.world().chart.joins()
    rng.shuffle(edit joins)
    expect_marks(tab, place, joins.map(join => Join { ..join, is_twisted: true }), false)
    expect_marks(tab, place, joins, true)
  }
}
