import test_tabs { css }
import ./helpers { open_page }
import ./rules/evidence { latest_join }
import ./rules/outing { Entry }
import ./words { edge_name }

fn join_for(arrival: Facing) -> (Text, Text, Bool)? {
  join = try latest_join([
    Entry { day: 1, direction: none, seen: Pose {} },
    Entry { day: 1, direction: :right, seen: Pose { field: 1, facing: arrival } },
  ])

  (edge_name(join.from), edge_name(join.to), join.is_twisted)
}

test "the worked examples follow the game's own rules" {
  expect join_for(Facing { top: :left }) == some(("R right", "F top", false))
  expect join_for(Facing { is_mirrored: true }) == some(("R right", "F right", true))
}

test "the help draws its examples, and Escape closes it" with test_tabs {
  set_time_limit(2m)
  tab = open_page()
  tab.click("How to play")
  expect tab.count(css(".example .sketch[transform='rotate(270) scale(1 1)']")) == 1
  expect tab.count(css(".example .sketch[transform='rotate(0) scale(-1 1)']")) == 1
  expect tab.has_text(css("dialog"), "Make a world opens a drawing board")
  expect tab.has_text(css("dialog"), "Send this world copies a link")
  expect tab.has_text(css("dialog"), "Footprints mark the lanes that you've walked")
  tab.press("escape")
  expect tab.count(css(".example")) == 0
}
