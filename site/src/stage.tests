// Where the arrows and the daylight stand on the picture, in windows of any size.
import test_tabs { BoundingBox, css, wait }
import ./helpers { foggy_share, go_to, open_page, text_of }

with test_tabs

test "the arrow for walking up can be tapped on a phone that's held sideways" {
  set_time_limit(2m)
  tab = open_page()
  go_to(tab, "Wits End")
  tab.resize(844, 390)
  wait(500ms)
  arrow = tab.bounding_box("Walk up")
  expect not tab.bounding_box(css(".daylight")).overlaps(arrow)
  tab.tap("Walk up")
  expect text_of(tab, "#daylight") == "Day 1 · 14 crossings left"
}

// Where a sign's board is in each of the eight facings, when the fog is down.
fn boards_in(stage: BoundingBox) -> List<BoundingBox> {
  zoom = min(stage.width, stage.height) * foggy_share / 400.0
  [(100.0, 112.0), (112.0, 100.0)]
    .flat_map(((x, y)) => [(x, y), (-x, y), (x, -y), (-x, -y)])
    .map(((x, y)) => BoundingBox {
      x: stage.x + stage.width / 2.0 + (x - 38.0) * zoom,
      y: stage.y + stage.height / 2.0 + (y - 38.0) * zoom,
      width: 76.0 * zoom,
      height: 76.0 * zoom,
    })
}

test "in a window of any size, nothing on the picture covers an arrow or a sign" {
  set_time_limit(2m)
  tab = open_page()
  go_to(tab, "Wits End")
  var crowded = List<(Int, Int)>()
  for width in [320, 340, 360, 390, 430, 568, 667, 820, 821, 844, 900, 932, 960, 1024, 1280] {
    for height in [320, 390, 568, 640, 900] {
      tab.resize(width, height)
      panels = tab.bounding_boxes(css(".stage > :not(canvas)"))
      boards = boards_in(tab.bounding_box(css(".stage")))
      if panels.any(panel => (panels + boards).count(other => panel.overlaps(other)) > 1) {
        crowded.push((width, height))
      }
    }
  }

  expect crowded == []
}
