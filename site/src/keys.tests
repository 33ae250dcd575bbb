// When a key plays, and when it doesn't. The notebook and the model test their own arrow keys.
import test_tabs { BrowserTab, css, wait }
import ./helpers { draw, go_to, hitherby_joins, loop_link, open_page, text_of, walk }

with test_tabs

test "keys that are pressed in mid-stride all count, but one that's held counts once" {
  set_time_limit(2m)
  tab = open_page(is_animated: true)
  for key in ["right", "p", "up"] { tab.press(key) }
  wait(4s)
  expect text_of(tab, "#sighting") == "The village. The R is upside down."
  tab.key_down("down")
  for _ in 0..5 { tab.key_repeat("down") }
  wait(4s)
  expect text_of(tab, "#sighting") == "A meadow. The F is upright."
  expect text_of(tab, "#daylight") == "Day 1 · 6 crossings left"
}

// A page with a long notebook and some daylight, and a map that's ready to be accepted.
fn well_trodden() -> BrowserTab {
  tab = open_page()
  walk(tab, "up up up up up up up up up")
  tab.press("z")
  draw(tab, hitherby_joins)
  tab
}

// A stop of this kind is there to be moved about in, and not to be pressed.
const pane = "[tabindex='0']"

test "whatever a mouse can scroll or turn is a Tab stop, where the arrows don't walk" {
  set_time_limit(2m)
  tab = well_trodden()
  expect panes_of(tab) == 1
  tab.click("Check my map")
  expect panes_of(tab) == 2
}

// Tabs through the whole page, and tries the arrows wherever it stops on anything but a control.
fn panes_of(tab: BrowserTab) -> Int {
  expect tab.count(css("canvas:not(#scenery, {pane})")) == 0
  expect not tab.overflows_horizontally(css("main section > :not({pane}, .stage)"))
  var stops = 0
  tab.focus("How to play")
  for _ in 0..tab.count(css("main :is(button:enabled, input, {pane})")) {
    tab.press("tab")
    if tab.count(css(":focus:not(button, input)")) == 0 { continue }
    stops += 1
    for key in ["up", "right", "down", "left"] { tab.press(key) }
    expect text_of(tab, "#daylight") == "Day 2 · 9 crossings left"
  }

  stops
}

test "the arrows still walk after a click on the notebook or the model" {
  set_time_limit(2m)
  tab = well_trodden()
  tab.click("Check my map")
  for target in [".notebook", "#model"] {
    tab.click(css(target))
    tab.press("left")
  }

  expect text_of(tab, "#daylight") == "Day 2 · 7 crossings left"
}

// In this world, a step to the right leads to a meadow.
const meadow_link = "/#w59f09b3ec56c0fa241b01c73c5-b5eef506"

test "an arrow or Z in the link's box neither walks nor sleeps" {
  set_time_limit(2m)
  tab = open_page(at: loop_link)
  tab.click("Send this world")
  expect tab.is_focused("Link")
  tab.press("right")
  expect text_of(tab, "#daylight") == "Day 1 · 6 crossings left"
  tab.press("escape")
  for _ in 0..6 { tab.press("right") }
  tab.click("Send this world")
  tab.press("z")
  expect text_of(tab, "#daylight") == "Day 1 · 0 crossings left"
}

test "P in the link's box plants nothing, and the keys play again once it's closed" {
  set_time_limit(2m)
  tab = open_page(at: meadow_link)
  walk(tab, "right")
  tab.click("Send this world")
  tab.press("p")
  expect text_of(tab, "#sighting") == "A meadow with no sign."
  for key in ["escape", "p", "up"] { tab.press(key) }
  expect text_of(tab, "#daylight, #sighting")
    == "Day 1 · 7 crossings left | The village. The R is upside down."
}

// Each place where the focus can be in a text box, or in something that has opened over the game.
const retreats: List<Text> = ["textarea", "input:not([type=checkbox])", "dialog", "[role=dialog]"]

test "no key plays in any text box, popup or dialog, by day or by night, but each does outside" {
  set_time_limit(3m)
  tab = open_page(at: meadow_link)

  // In a meadow with no sign, every key but Z has something to do by day, and Z has at night.
  is_night = each(false, true)
  walk(tab, if is_night { "up down up down up down up down right" } else { "right" })
  before = tab.stored(:local, "journey")
  var tried = Set<Text>(), leaks = List<Text>()
  for opener in tab.texts(css(".app > header > button")) + ["Make a world"] {
    if opener == "Make a world" { go_to(tab, opener) } else { tab.click(opener) }
    for retreat in retreats.filter(selector => tab.count(css(selector)) > 0) {
      tried.add(retreat)
      for command in commands { tab.press_in(css(retreat), command.keys) }
      if tab.stored(:local, "journey") != before { leaks.push("{opener}: {retreat}") }
      tab.store(:local, "journey", before)
    }

    tab.press("escape")
  }

  expect leaks == [] and tried.size == retreats.size
  tab.press(if is_night { "z" } else { "p" })
  expect text_of(tab, "#sighting").ends_with("is upright.")
}
