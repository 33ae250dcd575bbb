import test_tabs { BrowserTab, css }
import ./helpers { draw, go_to, hitherby_joins, open_page, text_of, walk }

with test_tabs

// A page with a long notebook and some daylight, and a map that's ready to be accepted.
fn well_trodden() -> BrowserTab {
  tab = open_page()
  walk(tab, "up up up up up up up up up")
  tab.press("z")
  draw(tab, hitherby_joins)
  tab
}

// A stop of this kind is there to be moved about in, and not to be pressed.
const pane = "[tabindex='0']"

test "whatever a mouse can scroll or turn is a Tab stop, where the arrows don't walk" {
  set_time_limit(2m)
  tab = well_trodden()
  expect panes_of(tab) == 1
  tab.click("Check my map")
  expect panes_of(tab) == 2
}

// Tabs through the whole page, and tries the arrows wherever it stops on anything but a control.
fn panes_of(tab: BrowserTab) -> Int {
  expect tab.count(css("canvas:not(#scenery, {pane})")) == 0
  expect not tab.overflows_horizontally(css("main section > :not({pane}, .stage)"))
  var stops = 0
  tab.focus("How to play")
  for _ in 0..tab.count(css("main :is(button:enabled, input, {pane})")) {
    tab.press("tab")
    if tab.count(css(":focus:not(button, input)")) == 0 { continue }
    stops += 1
    for key in ["up", "right", "down", "left"] { tab.press(key) }
    expect text_of(tab, "#daylight") == "Day 2 · 9 crossings left"
  }

  stops
}

test "the arrows still walk after a click on the notebook or the model" {
  set_time_limit(2m)
  tab = well_trodden()
  tab.click("Check my map")
  for target in [".notebook", "#model"] {
    tab.click(css(target))
    tab.press("left")
  }

  expect text_of(tab, "#daylight") == "Day 2 · 7 crossings left"
}

// Each place where the focus can be in a text box, or in something that has opened over the game.
const retreats: List<Text> = ["textarea", "input:not([type=checkbox])", "dialog", "[role=dialog]"]

test "no key plays in any text box, popup or dialog, by day or by night, but each does outside" {
  set_time_limit(3m)
  tab = open_page(at: "/#w59f09b3ec56c0fa241b01c73c5-b5eef506")

  // In a meadow with no sign, every key but Z has something to do by day, and Z has at night.
  is_night = each(false, true)
  walk(tab, if is_night { "up down up down up down up down right" } else { "right" })
  before = tab.stored(:local, "journey")
  var tried = Set<Text>(), leaks = List<Text>()
  for opener in tab.texts(css(".app > header > button")) + ["Make a world"] {
    if opener == "Make a world" { go_to(tab, opener) } else { tab.click(opener) }
    for retreat in retreats.filter(selector => tab.count(css(selector)) > 0) {
      tried.add(retreat)
      for command in commands { tab.press_in(css(retreat), command.keys) }
      if tab.stored(:local, "journey") != before { leaks.push("{opener}: {retreat}") }
      tab.store(:local, "journey", before)
    }

    tab.press("escape")
  }

  expect leaks == [] and tried.size == retreats.size
  tab.press(if is_night { "z" } else { "p" })
  expect text_of(tab, "#sighting").ends_with("is upright.")
}
