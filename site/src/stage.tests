import test_tabs { BoundingBox, BrowserTab, css, wait }
import ./helpers {
  clear_share, click_all, foggy_share, footprints, go_to, map_hitherby, open_page, text_of, walk,
}

with test_tabs

test "the arrow for walking up can be tapped on a phone that's held sideways" {
  set_time_limit(2m)
  tab = open_page()
  go_to(tab, "Wits End")
  tab.resize(844, 390)
  wait(500ms)
  arrow = tab.bounding_box("Walk up")
  expect not tab.bounding_box(css(".daylight")).overlaps(arrow)
  tab.tap("Walk up")
  expect text_of(tab, "#daylight") == "Day 1 · 14 crossings left"
}

// Where a sign's board is in each of the eight facings, when the fog is down.
fn boards_in(stage: BoundingBox) -> List<BoundingBox> {
  zoom = min(stage.width, stage.height) * foggy_share / 400.0
  [(100.0, 112.0), (112.0, 100.0)]
    .flat_map(((x, y)) => [(x, y), (-x, y), (x, -y), (-x, -y)])
    .map(((x, y)) => BoundingBox {
      x: stage.x + stage.width / 2.0 + (x - 38.0) * zoom,
      y: stage.y + stage.height / 2.0 + (y - 38.0) * zoom,
      width: 76.0 * zoom,
      height: 76.0 * zoom,
    })
}

test "in a window of any size, nothing on the picture covers an arrow or a sign" {
  set_time_limit(2m)
  tab = open_page()
  go_to(tab, "Wits End")
  var crowded = List<(Int, Int)>()
  for width in [320, 340, 360, 390, 430, 568, 667, 820, 821, 844, 900, 932, 960, 1024, 1280] {
    for height in [320, 390, 568, 640, 900] {
      tab.resize(width, height)
      panels = tab.bounding_boxes(css(".stage > :not(canvas)"))
      boards = boards_in(tab.bounding_box(css(".stage")))
      if panels.any(panel => (panels + boards).count(other => panel.overlaps(other)) > 1) {
        crowded.push((width, height))
      }
    }
  }

  expect crowded == []
}

// The ways that footprints lead. Just those arrows have to be described as walked.
fn trodden(tab: BrowserTab, share: F64 = foggy_share) -> Text {
  described = ["up", "right", "down", "left"].filter(way => {
    description = tab.attribute("Walk {way}", "aria-description") else return false
    expect description == "Walked already" and tab.name_of("Walk {way}") == "Walk {way}"
    true
  })

  expect described.join(" ") == footprints(tab, share: share)
  described.join(" ")
}

fn plant(tab: BrowserTab) {
  tab.press("p")
  wait(500ms)
}

test "footprints mark the lane that you left by and the one that you came in by" {
  set_time_limit(2m)
  tab = open_page()
  expect trodden(tab) == ""
  walk(tab, "right")
  expect trodden(tab) == ""
  plant(tab)
  expect trodden(tab) == "left"
  walk(tab, "up")
  expect text_of(tab, "#sighting") == "The village. The R is upside down."
  expect trodden(tab) == "down left"
}

test "footprints turn and mirror with their field" {
  set_time_limit(2m)
  tab = open_page()
  go_to(tab, "Nether Askew")
  walk(tab, "up")
  expect text_of(tab, "#sighting")
    == "The village. The R is mirrored and sideways, with its top to the left."
  expect trodden(tab) == "down left"
  walk(tab, "down")
  expect text_of(tab, "#sighting") == "The village. The R is upright."
  expect trodden(tab) == "up right"
}

test "each field keeps its own footprints" {
  set_time_limit(2m)
  tab = open_page()
  go_to(tab, "Wits End")
  for way in ["right", "down"] {
    walk(tab, way)
    plant(tab)
  }

  expect trodden(tab) == "up"
  walk(tab, "up")
  expect text_of(tab, "#sighting") == "A meadow. The F is upright."
  expect trodden(tab) == "down left"
  walk(tab, "left")
  expect trodden(tab) == "right"
  walk(tab, "down")
  expect text_of(tab, "#sighting")
    == "The village. The R is mirrored and sideways, with its top to the left."
  expect trodden(tab) == "up right down"
}

test "footprints show at night on a phone, and last until you start that place afresh" {
  set_time_limit(2m)
  tab = open_page()
  tab.resize(375, 667)
  go_to(tab, "Much Contrary")
  walk(tab, "right right right right right right")
  expect text_of(tab, "#daylight") == "Day 1 · 0 crossings left"
  expect trodden(tab) == "right left"
  tab.click("Sleep till morning")
  tab.reload()
  wait(1s)
  expect trodden(tab) == "right left"
  go_to(tab, "Hitherby")
  wait(500ms)
  expect trodden(tab) == ""
  go_to(tab, "Much Contrary")
  walk(tab, "up")
  expect trodden(tab) == "up right down left"
  click_all(tab, "Start afresh, Clear it all")
  wait(500ms)
  expect trodden(tab) == ""
}

test "once the fog has lifted, footprints show in the distant fields, with or without a sign" {
  set_time_limit(2m)
  tab = open_page()
  tab.resize(1280, 800)
  walk(tab, "right")
  if each(true, false) { plant(tab) }
  map_hitherby(tab)
  expect trodden(tab, share: clear_share) == "left"
  expect [
    (0.0, 0.0), (-400.0, 0.0), (400.0, 0.0), (0.0, -400.0), (0.0, 400.0), (-400.0, 400.0),
  ].map(middle => footprints(tab, middle: middle, share: clear_share))
    == ["left", "right", "right", "left", "left", "right"]
}

test "the arrows turn see-through when the fog lifts, since they then stand on the next fields' lanes" {
  set_time_limit(2m)
  tab = open_page()
  expect tab.count(css(".gate.see-through")) == 0
  map_hitherby(tab)
  expect tab.count(css(".gate.see-through")) == 4
}

test "a game that was saved before there were footprints shows those of its walk" {
  set_time_limit(2m)
  tab = open_page()
  walked = `{"place": {"village": "askew"}, "visits": {"askew": {"deeds": [{"cross": "top"}]}}}`
  tab.store(:local, "journey", walked)
  tab.reload()
  wait(1s)
  expect trodden(tab) == "down left" and text_of(tab, "#daylight") == "Day 1 · 8 crossings left"
}
