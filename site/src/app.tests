// Whole games, which go through many of the rules at once.
import random
import test_tabs { BrowserTab, css, wait }
import ./helpers {
  click_all, draw, go_to, hitherby_joins, open_page, saved_in, text_of, title_of, walk,
}
import ./rules/chart { Join }
import ./rules/facing { Side }
import ./rules/villages { Village }
import ./words { edge_name, sighting, way }

with test_tabs

fn look_after(tab: BrowserTab, key: Str) -> Text {
  tab.press(key)
  text_of(tab, "#sighting")
}

fn join_as_told(tab: BrowserTab, crossing: Str, join: Str) {
  expect text_of(tab, "#advice") == "You left {crossing}. Join those two on your map."
  expect tab.count(css(".hinted")) == 2
  draw(tab, join)
}

test "the first village can be mapped just as README.md shows" {
  set_time_limit(2m)
  tab = open_page()
  expect text_of(tab, "#daylight, #sighting, .paper h2")
    == "Day 1 · 9 crossings left | The village. The R is upright. | A map of Hitherby"
  expect look_after(tab, "right") == "A meadow with no sign."
  expect look_after(tab, "p") == "A meadow. The F is upright."
  join_as_told(tab, "R by its right edge and came into F by its left", "R right-F left")
  expect look_after(tab, "right") == "The village. The R is upright."
  join_as_told(tab, "F by its right edge and came into R by its left", "F right-R left")
  expect look_after(tab, "up") == "A meadow. The F is upside down."
  join_as_told(tab, "R by its top edge and came into F by its top", "R top-F top")
  expect look_after(tab, "up") == "The village. The R is upright."
  join_as_told(tab, "F by its bottom edge and came into R by its bottom", "F bottom-R bottom")
  expect text_of(tab, "#advice") == "Every edge has a partner. Check your map when you're ready."
  tab.click("Check my map")
  expect text_of(tab, "#discovery") == "You've been walking on a sphere"
  expect text_of(tab, "#feat") == "★★★ 4 crossings in one day, right first time"
  expect text_of(tab, ".reasons strong") == "4 posts − 4 joins + 2 fields = 2"
  tab.click("On to Much Contrary")
  expect title_of(tab) == "Much Contrary"
}

// Does whatever the advice says about the last crossing, and knows nothing else about the world.
fn follow_advice(tab: BrowserTab) {
  if text_of(tab, "#advice").starts_with("All meadows") { tab.press("p") }
  if text_of(tab, "#advice").words().list()
      is ["You", "left", from, _, _, exit, _, _, _, _, to, _, _, entry, ..] {
    draw(tab, "{from} {exit}-{to} {entry.replace(".", "")}")
    if text_of(tab, "#advice").contains("press Twist") {
      tab.click("Twist join {text_of(tab, ".edge[aria-label='{from} {exit}']")}")
    }
  }
}

test "someone who wanders and follows the guide maps the hardest village" {
  set_time_limit(10m)
  tab = open_page()
  go_to(tab, "Wits End")
  tab.click("Spell out each crossing")
  var rng = random.new(3), steps = 0
  while tab.is_disabled("Check my map") {
    expect steps < 80
    if tab.is_disabled("Walk up") { tab.press("z") }
    tab.click("Walk {way(Side.all[rng.below(4)])}")
    steps += 1
    follow_advice(tab)
  }

  tab.click("Check my map")
  expect text_of(tab, "#discovery") == "You've been walking on a Klein bottle with a handle"
  expect text_of(tab, ".reasons strong") == "2 posts − 8 joins + 4 fields = −2"
  expect text_of(tab, "#feat").contains(" {steps} crossings ")
  tab.click("On to an uncharted parish")
  expect text_of(tab, "#tally") == "0 of 8 joins"
}

test "the page fits a phone, and going on to the next village scrolls back up to it" {
  set_time_limit(2m)
  tab = open_page()
  tab.resize(360, 640)
  walk(tab, "up up up up up up up")
  draw(tab, hitherby_joins)
  expect not tab.overflows_horizontally(css("html"))
  tab.click("Check my map")
  expect not tab.overflows_horizontally(css("html"))
  tab.click("On to Much Contrary")
  wait(1s)
  expect tab.bounding_box(css("#scenery")).y > -1.0
}

test "random clicks and keys don't break the page" {
  set_time_limit(5m)
  open_page().run_random_steps(60)
}

const destinations: List<Text> =
  Village.all.map(village => Text(village.title)) + ["2 fields", "3 fields", "4 fields"]

fn written(join: Join) -> Text {
  "{edge_name(join.from)}{if join.is_twisted { "~" } else { "-" }}{edge_name(join.to)}"
}

// The page has to show this progress, and show just the same after a reload.
fn expect_kept(tab: BrowserTab, expected: Progress) {
  (shown, kept) = (tab.screen(), saved_in(tab))
  expect kept.progress_in(kept.place) == expected
  walked = expected.outing(kept.place.world())
  expect text_of(tab, "#daylight").starts_with("Day {walked.day} · {walked.daylight} crossing")
  expect text_of(tab, "#sighting") == sighting(walked.seen())
  expect text_of(tab, "#tally").starts_with("{expected.threads.count(it => it is not none)} of ")
  expect tab.is_visible(css("#discovery")) == (expected.score is not none)
  tab.reload()
  expect tab.screen() == shown
}

test "every control takes effect in every village and size of parish, and lasts" {
  set_time_limit(10m)
  tab = open_page()
  go_to(tab, each(destinations))
  here = saved_in(tab).place
  truth = here.world()
  var expected = Progress(), rng = random.new(1)
  while not expected.outing(truth).is_dark() {
    direction = Side.all[rng.below(4)]
    tab.press(way(direction))
    expected.do(truth, :cross(direction))
    if expected.outing(truth).can(:plant) {
      tab.press("p")
      expected.do(truth, :plant)
    }
  }

  expect expected.deeds.has(:plant) == (truth.field_count() > 1)
  tab.press("z")
  expected.do(truth, :sleep)
  tab.click("Spell out each crossing")
  expected.wants_guide = not here.is_guided()
  for join in truth.chart.joins() {
    draw(tab, written(join))
    expected.join(truth, join)
  }

  first = truth.chart.joins()[0]
  tab.click("Rub out join 1")
  expected.erase(truth, first.from)
  expect_kept(tab, expected)

  draw(tab, written(first))
  expected.join(truth, first)
  tab.click("Check my map")
  expected.check(truth)
  expect expected.score?.days == 2
  expect_kept(tab, expected)

  click_all(tab, "Start afresh, Clear it all")
  expected.start_afresh()
  expect_kept(tab, expected)
}
