// Two tabs on one game, whether they're in step or one has missed the other's save.
import test_tabs
import ./helpers {
  click_all, doughnut, draw, go_to, loop_link, make, open_link, open_page, own_worlds, saved_in,
  store_game, text_of, turned_loop_link, walk,
}
import ./rules/journey { Journey, Place }
import ./rules/link { code_of }
import ./rules/samples { dealt, journey_in, plan_of }
import ./rules/villages { Village, laid_out }

with test_tabs

test "two tabs share one game" {
  set_time_limit(2m)
  (first, second) = (open_page(), open_page())
  walk(first, "right")
  walk(second, "up")
  draw(first, "R top-F top")
  draw(second, "R left-F right")
  for tab in [first, second] {
    expect text_of(tab, "#sighting") == "The village. The R is upside down."
    expect text_of(tab, ".ends") == "R top F top | R left F right"
  }
}

test "an edge stays selected while another tab walks, but not when it starts afresh" {
  set_time_limit(2m)
  (first, second) = (open_page(), open_page())
  first_visit = first.screen()
  first.click("R top")
  walk(second, "up")
  expect first.attribute("R top", "aria-pressed") == "true"
  click_all(second, "Start afresh, Clear it all")
  expect first.screen() == first_visit
}

test "two tabs share the board and the worlds, and a question removes only the world that it named" {
  set_time_limit(2m)
  (first, second) = (open_page(), open_page())
  walk(second, "right")
  make(first, "One", 1, doughnut)
  go_to(first, "Remove One")
  go_to(second, "Make a world")
  expect second.value("Name") == "One"
  second.type("Name", "Two")
  click_all(second, "Walk in it, Walk up")
  click_all(first, "Remove it, Close")
  for tab in [first, second] {
    expect own_worlds(tab) == "Two | Day 1 · 5 crossings left"
    expect text_of(tab, ".paper h2") == "A map of Two"
  }

  click_all(second, "Villages, Remove Two, Remove it")
  expect text_of(first, "#daylight, .paper h2") == "Day 1 · 8 crossings left | A map of Hitherby"
}

test "a question removes the world that it was asked about, though another tab renumbers them" {
  set_time_limit(2m)
  (first, second) = (open_page(at: loop_link), open_page(at: turned_loop_link))
  make(first, "Loop", 1, doughnut)
  walk(first, "up")
  go_to(first, "Remove Loop (2)")
  click_all(second, "Villages, Remove Loop (1), Remove it")
  expect text_of(first, ".worlds strong") == "Loop (2) | Loop (1)"
  click_all(first, "Remove it, Close")
  expect own_worlds(first) == "Loop | Day 1 · 5 crossings left"
}

test "starting afresh in a tab that's behind doesn't clear the village that another tab went on to" {
  set_time_limit(2m)
  tab = open_page()
  walked = `{"place": {"village": "askew"}, "visits": {"askew": {"deeds": [{"cross": "top"}]}}}`
  tab.store(:local, "journey", walked, is_heard: false)
  tab.click("Start afresh")
  expect text_of(tab, "dialog").starts_with("Start Hitherby afresh?")
  tab.click("Clear it all")
  expect text_of(tab, ".paper h2, #daylight") == "Day 1 · 8 crossings left | A map of Nether Askew"
}

// The player is in a meadow of a village of two fields, with a wrong map that's ready to check.
fn partway_through(village: Village) -> Journey {
  joins = laid_out(2, "0t~0b 0r-0l 1t-1b 1r-1l").chart.joins()
  journey_in(:village(village), deeds: [:cross(:left)], joins: joins)
}

test "no control in a tab that's behind changes the village that another tab went on to" {
  set_time_limit(2m)
  tab = open_page()
  elsewhere = partway_through(:askew)
  changed_by = [
    "Walk up", "Plant sign F", "R top, F top", "Twist join 1", "Rub out join 1", "Check my map",
    "Spell out each crossing", "Start afresh, Clear it all",
  ].filter(clicks => {
    store_game(tab, partway_through(:hitherby))
    expect text_of(tab, ".paper h2") == "A map of Hitherby"
    store_game(tab, elsewhere, is_heard: false)
    click_all(tab, clicks)
    expect text_of(tab, ".paper h2") == "A map of Nether Askew"
    saved_in(tab) != elsewhere
  })

  expect changed_by == []
}

test "making, opening or removing a world in a tab that's behind keeps all of the other tab's work" {
  set_time_limit(2m)
  (first, second, third) = (dealt("World 1", 4, 1), dealt("World 2", 4, 2), dealt("World 3", 4, 3))
  tab = open_page(at: "/#{code_of(first)}")
  var elsewhere = partway_through(:askew)
  worked_in = [Place.uncharted(2, 7), :made(first), :made(second)]
  for begun in worked_in {
    elsewhere.travel(begun)
    elsewhere.update(begun, (it, its_world) => it.do(its_world, :cross(:top)))
  }

  store_game(tab, elsewhere, is_heard: false)
  var expected = copy elsewhere
  match each("make", "open", "remove") {
    "make" => {
      make(tab, "Loop", 1, "R top-R bottom, R right~R left")
      expected.travel(:made(plan_of("Loop", 1, "0t-0b 0r~0l")))
    }
    "open" => {
      open_link(tab, "/#{code_of(third)}")
      expected.travel(:made(third))
    }
    else => {
      click_all(tab, "Villages, Remove World 1, Remove it")
      expected.remove(first)
    }
  }

  expect saved_in(tab) == expected
}

test "a step in a world that another tab has removed goes nowhere, and doesn't bring it back" {
  set_time_limit(2m)
  tab = open_page(at: "/#{code_of(dealt("World 1", 4, 1))}")
  store_game(tab, partway_through(:hitherby), is_heard: false)
  walk(tab, "up")
  expect saved_in(tab) == partway_through(:hitherby) and own_worlds(tab) == ""
}
