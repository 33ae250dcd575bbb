// Which lanes show footprints, on the canvas and in the arrows' descriptions. How they lie in all
// eight facings, and that fog hides them, is in scene/land.tests.
import test_tabs { BrowserTab, css, wait }
import ./helpers {
  clear_share, click_all, colors_in_field, foggy_share, footprints, go_to, make, map_hitherby,
  open_page, send, text_of, walk,
}

with test_tabs

// The ways that footprints lead. Just those arrows have to be described as walked.
fn trodden(tab: BrowserTab, share: F64 = foggy_share) -> Text {
  described = ["up", "right", "down", "left"].filter(way => {
    description = tab.attribute("Walk {way}", "aria-description") else return false
    expect description == "Walked already" and tab.name_of("Walk {way}") == "Walk {way}"
    true
  })

  expect described.join(" ") == footprints(tab, share: share)
  described.join(" ")
}

fn plant(tab: BrowserTab) {
  tab.press("p")
  wait(500ms)
}

test "footprints mark the lane that you left by and the one that you came in by" {
  set_time_limit(2m)
  tab = open_page()
  expect trodden(tab) == ""
  walk(tab, "right")
  expect trodden(tab) == ""
  plant(tab)
  expect trodden(tab) == "left"
  walk(tab, "up")
  expect text_of(tab, "#sighting") == "The village. The R is upside down."
  expect trodden(tab) == "down left"
}

test "footprints turn and mirror with their field" {
  set_time_limit(2m)
  tab = open_page()
  go_to(tab, "Nether Askew")
  walk(tab, "up")
  expect text_of(tab, "#sighting")
    == "The village. The R is mirrored and sideways, with its top to the left."
  expect trodden(tab) == "down left"
  walk(tab, "down")
  expect text_of(tab, "#sighting") == "The village. The R is upright."
  expect trodden(tab) == "up right"
}

test "each field keeps its own footprints" {
  set_time_limit(2m)
  tab = open_page()
  go_to(tab, "Wits End")
  for way in ["right", "down"] {
    walk(tab, way)
    plant(tab)
  }

  expect trodden(tab) == "up"
  walk(tab, "up")
  expect text_of(tab, "#sighting") == "A meadow. The F is upright."
  expect trodden(tab) == "down left"
  walk(tab, "left")
  expect trodden(tab) == "right"
  walk(tab, "down")
  expect text_of(tab, "#sighting")
    == "The village. The R is mirrored and sideways, with its top to the left."
  expect trodden(tab) == "up right down"
}

test "a lane looks the same whichever way it was walked, and however often" {
  set_time_limit(5m)
  tab = open_page()
  go_to(tab, "Much Contrary")
  lane = List.filled_by(120, i => (4.0 * F64(i % 3) + 6.0, -40.0 - 4.0 * F64(i / 3)))
  looks = ["up right right right right", "down left left left left", "up down up right left"].map(
    ways => {
      click_all(tab, "Start afresh, Clear it all")
      walk(tab, ways)
      expect footprints(tab) == "up right down left"
      colors_in_field(tab, lane)
    }
  )

  expect looks[0] == looks[1] and looks[1] == looks[2]
}

test "footprints show at night on a phone, and last until you start that place afresh" {
  set_time_limit(2m)
  tab = open_page()
  tab.resize(375, 667)
  go_to(tab, "Much Contrary")
  walk(tab, "right right right right right right")
  expect text_of(tab, "#daylight") == "Day 1 · 0 crossings left"
  expect trodden(tab) == "right left"
  tab.click("Sleep till morning")
  tab.reload()
  wait(1s)
  expect trodden(tab) == "right left"
  go_to(tab, "Hitherby")
  wait(500ms)
  expect trodden(tab) == ""
  go_to(tab, "Much Contrary")
  walk(tab, "up")
  expect trodden(tab) == "up right down left"
  click_all(tab, "Start afresh, Clear it all")
  wait(500ms)
  expect trodden(tab) == ""
}

test "once the fog has lifted, footprints show in the distant fields, with or without a sign" {
  set_time_limit(2m)
  tab = open_page()
  tab.resize(1280, 800)
  walk(tab, "right")
  if each(true, false) { plant(tab) }
  map_hitherby(tab)
  expect trodden(tab, share: clear_share) == "left"
  expect [
    (0.0, 0.0), (-400.0, 0.0), (400.0, 0.0), (0.0, -400.0), (0.0, 400.0), (-400.0, 400.0),
  ].map(middle => footprints(tab, middle: middle, share: clear_share))
    == ["left", "right", "right", "left", "left", "right"]
}

test "the arrows turn see-through when the fog lifts, since they then stand on the next fields' lanes" {
  set_time_limit(2m)
  tab = open_page()
  expect tab.count(css(".gate.see-through")) == 0
  map_hitherby(tab)
  expect tab.count(css(".gate.see-through")) == 4
}

test "a link carries no footprints" {
  set_time_limit(2m)
  tab = open_page()
  make(tab, "Corner", 1, "R top-R right, R bottom-R left")
  walk(tab, "up")
  expect text_of(tab, "#sighting") == "The village. The R is sideways, with its top to the right."
  expect footprints(tab) == "right down"
  friend = open_page(at: send(tab), browser: "friend")
  expect text_of(friend, ".paper h2") == "A map of Corner" and footprints(friend) == ""
}

test "a game that was saved before there were footprints shows those of its walk" {
  set_time_limit(2m)
  tab = open_page()
  walked = `{"place": {"village": "askew"}, "visits": {"askew": {"deeds": [{"cross": "top"}]}}}`
  tab.store(:local, "journey", walked)
  tab.reload()
  wait(1s)
  expect trodden(tab) == "down left" and text_of(tab, "#daylight") == "Day 1 · 8 crossings left"
}
