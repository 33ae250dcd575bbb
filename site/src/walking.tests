// Walking, planting and sleeping, and how the fields look before and after the fog lifts.
import test_tabs { TestColor, css, wait }
import ./helpers {
  clear_share, click_all, color_in_field, colors_in_field, corners_of_r, draw, go_to, is_slate,
  map_hitherby, open_page, text_of, walk,
}

with test_tabs

test "you come back to the village upside down, and retracing your steps rights it" {
  set_time_limit(2m)
  tab = open_page()
  expect corners_of_r(tab) == [(87, -133)]
  walk(tab, "right")
  expect corners_of_r(tab) == []
  walk(tab, "up")
  expect corners_of_r(tab) == [(-87, 133)]
  walk(tab, "down left")
  expect corners_of_r(tab) == [(87, -133)]
}

test "a sideways village is drawn the way that the caption says" {
  set_time_limit(2m)
  tab = open_page()
  go_to(tab, "Nether Askew")
  walk(tab, "up")
  expect text_of(tab, "#sighting").ends_with("mirrored and sideways, with its top to the left.")
  expect corners_of_r(tab) == [(-133, 87)]
}

test "a sign is upright when it's planted, and upside down from the other lane" {
  set_time_limit(2m)
  tab = open_page()
  walk(tab, "up")
  expect text_of(tab, "#sighting") == "A meadow with no sign."
  tab.click("Plant sign F")
  wait(1s)
  expect text_of(tab, "#sighting") == "A meadow. The F is upright."
  expect is_blue(color_in_field(tab, 89.0, -133.0)) and not tab.is_visible("Plant sign F")
  walk(tab, "down right")
  expect text_of(tab, "#sighting") == "A meadow. The F is upside down."
  expect is_blue(color_in_field(tab, -89.0, 133.0))
    and not is_blue(color_in_field(tab, 89.0, -133.0))
}

test "once the fog has lifted no sign can be planted, and the sheep stay where they are" {
  set_time_limit(2m)
  tab = open_page()
  map_hitherby(tab)
  walk(tab, "up")

  // The meadow is upside down from here, so its sheep are in all but the bottom left corner.
  corners = [(-105.0, -100.0), (100.0, -105.0), (-105.0, 100.0), (110.0, 100.0)]
  flock = colors_in_field(tab, corners, share: clear_share)
  expect flock.map(color => color.b > 200) == [true, true, false, true]
  expect not tab.is_visible("Plant sign F")
  tab.press("p")
  wait(500ms)
  expect text_of(tab, "#sighting") == "A meadow with no sign."
  expect colors_in_field(tab, corners, share: clear_share) == flock

  click_all(tab, "Start afresh, Clear it all, Walk up")
  expect tab.is_visible("Plant sign F")
}

fn is_blue(color: TestColor) -> Bool { color.b > color.r + 40 }

test "night falls after nine crossings, and you wake in the village" {
  set_time_limit(2m)
  tab = open_page()
  morning = color_in_field(tab, -250.0, 100.0)
  for _ in 0..11 { tab.press("left") }
  wait(1s)
  expect text_of(tab, "#daylight") == "Day 1 · 0 crossings left" and tab.is_disabled("Walk up")
  expect tab.count(css(".measures .spent")) == 9
  expect text_of(tab, "#sighting") == "A meadow with no sign."
  expect color_in_field(tab, -250.0, 100.0).r < morning.r / 2
  tab.click("Sleep till morning")
  expect text_of(tab, "#daylight") == "Day 2 · 9 crossings left"
  expect text_of(tab, "#advice").starts_with("Take any lane out of the village")
  expect text_of(tab, "#sighting") == "The village. The R is upright."
  walk(tab, "up")
  expect tab.texts(css(".notebook li"))[9..] == ["9", "Day 2", "10"]
}

test "the next field is hidden until the map is right, and then it's there, mirrored" {
  set_time_limit(2m)
  tab = open_page()
  go_to(tab, "Much Contrary")
  wait(500ms)
  (wall, grass) = (color_in_field(tab, 270.0, 80.0), color_in_field(tab, 270.0, -80.0))
  expect (wall.g - grass.g).abs() < 25 and (wall.b - grass.b).abs() < 25
  draw(tab, "R top-R bottom, R right~R left")
  tab.click("Check my map")
  wait(500ms)

  // The church's slate roof is at -80, -92 in the village, and is flipped over in the next one.
  roofs = [(-80.0, -92.0), (320.0, 92.0), (320.0, -92.0), (-80.0, -492.0)]
  expect roofs.map(((x, y)) => is_slate(color_in_field(tab, x, y, share: clear_share)))
    == [true, true, false, true]

  // So is the walker, whose coat is then where their head would be.
  expect [0.0, 400.0].map(x => color_in_field(tab, x, -13.0, share: clear_share).g < 120)
    == [false, true]
  go_to(tab, "Hitherby")
  wait(500ms)
  expect corners_of_r(tab) == [(87, -133)]
}
