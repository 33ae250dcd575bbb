import test_tabs { css }
import ./helpers { draw, go_to, open_page, text_of, walk }

with test_tabs

test "the guide spells out a crossing until it's on the map, and can be turned off" {
  set_time_limit(2m)
  tab = open_page()
  walk(tab, "up")
  expect text_of(tab, "#advice").starts_with("All meadows look alike.")
  tab.click("Plant sign F")
  expect text_of(tab, "#advice")
    == "You left R by its top edge and came into F by its bottom. Join those two on your map."
  expect tab.count(css(".hinted")) == 2
  expect tab.count(css(".hinted[aria-label='R top'], .hinted[aria-label='F bottom']")) == 2
  draw(tab, "R top~F bottom")
  expect text_of(tab, "#advice").ends_with("take the twist off its join.")
  tab.click("Twist join 1")
  expect text_of(tab, "#advice") == "Try a lane that isn't on your map yet."
  walk(tab, "right")
  expect text_of(tab, "#advice")
    .starts_with("You left F by its right edge and came into R by its right.")
  tab.click("Spell out each crossing")
  expect text_of(tab, "#advice").starts_with("Which edge") and tab.count(css(".hinted")) == 0
}

test "the guide doesn't ask for a lane that isn't on the map, when every lane is" {
  set_time_limit(2m)
  tab = open_page()
  go_to(tab, "Much Contrary")
  walk(tab, "up")
  draw(tab, "R top-R bottom, R right-R left")
  tab.click("Check my map")
  expect text_of(tab, "#advice").starts_with("Your map has a mistake in it.")
}
