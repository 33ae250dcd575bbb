// The advice under the picture, with the guide on and off.
import random
import test_tabs { css }
import ./helpers { draw, go_to, open_page, text_of, walk }
import ./rules/chart { FieldCount }
import ./rules/facing { Side }
import ./rules/outing { Deed }
import ./rules/villages { uncharted }

test "the guide spells out a crossing until it's on the map, and can be turned off" with test_tabs {
  set_time_limit(2m)
  tab = open_page()
  walk(tab, "up")
  expect text_of(tab, "#advice").starts_with("All meadows look alike.")
  tab.click("Plant sign F")
  expect text_of(tab, "#advice")
    == "You left R by its top edge and came into F by its bottom. Join those two on your map."
  expect tab.count(css(".hinted")) == 2
  expect tab.count(css(".hinted[aria-label='R top'], .hinted[aria-label='F bottom']")) == 2
  draw(tab, "R top~F bottom")
  expect text_of(tab, "#advice").ends_with("take the twist off its join.")
  tab.click("Twist join 1")
  expect text_of(tab, "#advice") == "Try a lane that isn't on your map yet."
  walk(tab, "right")
  expect text_of(tab, "#advice")
    .starts_with("You left F by its right edge and came into R by its right.")
  tab.click("Spell out each crossing")
  expect text_of(tab, "#advice").starts_with("Which edge") and tab.count(css(".hinted")) == 0
}

test "the guide doesn't ask for a lane that isn't on the map, when every lane is" with test_tabs {
  set_time_limit(2m)
  tab = open_page()
  go_to(tab, "Much Contrary")
  walk(tab, "up")
  draw(tab, "R top-R bottom, R right-R left")
  tab.click("Check my map")
  expect text_of(tab, "#advice").starts_with("Your map has a mistake in it.")
}

// What each piece of advice takes for granted, going by its words. New advice needs a line here.
fn can_follow(said: Str, outing: Outing, progress: Progress) -> Bool {
  map = progress.map(outing.world)
  is_turned_down = progress.wrong_maps.has(map.joins())
  came_from_a_sign = outing.notebook.get(outing.notebook.size - 2)?.seen is not none
  came_between_signs = came_from_a_sign and outing.seen() is not none
  match said.words().list() {
    ["The", "fog", "has", "lifted.", ..] => progress.score is not none
    ["All", "meadows", ..] => outing.can(:plant)
    ["Every", "edge", "has", ..] => map.is_complete() and not is_turned_down
    ["It's", "too", "dark", ..] => outing.can(:sleep)
    ["Take", "any", "lane", ..] => outing.pose.field == 0 and not outing.is_dark()
    ["Try", "a", "lane", ..] => not map.is_complete() and not outing.is_dark()
    ["Your", "map", "has", "a", "mistake", ..] => is_turned_down and not outing.is_dark()
    ["The", "last", "meadow", ..] => not came_from_a_sign
    ["You", "left", ..] | ["Which", "edge", ..] => came_between_signs
    ["One", "end", ..] | ["That", "lane", ..] => came_between_signs and not map.joins().is_empty()
    else => false
  }
}

test "whatever has been walked and drawn, the advice can be followed" (
  count: FieldCount,
  seed: Int,
  is_guided: Bool,
) {
  var rng = random.new(seed), progress = Progress(), senseless = List<Text>()
  (world, guess) = (uncharted(count, seed), uncharted(count, rng.below(9999)).chart.joins())
  for step in 0..40 {
    match rng.below(4) {
      0 => progress.join(world, guess[step % guess.size])
      1 => progress.check(world)
      else => {
        deeds = Side.all.map(side => Deed.cross(side)) + [:plant, :sleep]
        progress.do(world, deeds[rng.below(deeds.size)])
      }
    }

    outing = progress.outing(world)
    said = advice(outing, progress, is_guided)
    if not can_follow(said, outing, progress) { senseless.push(said) }
  }

  expect senseless == []
}
