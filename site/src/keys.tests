import test_tabs { BrowserTab, css }
import ./helpers { draw, open_page, text_of, walk }

with test_tabs

// A page with a long notebook and some daylight, and a map that's ready to be accepted.
fn well_trodden() -> BrowserTab {
  tab = open_page()
  walk(tab, "up up up up up up up up up")
  tab.press("z")
  draw(tab, "R top-F top, R right-F left, R bottom-F bottom, R left-F right")
  tab
}

// A stop of this kind is there to be moved about in, and not to be pressed.
const pane = "[tabindex='0']"

test "whatever a mouse can scroll or turn is a Tab stop, where the arrows don't walk" {
  set_time_limit(2m)
  tab = well_trodden()
  expect panes_of(tab) == 1
  tab.click("Check my map")
  expect panes_of(tab) == 2
}

// Tabs through the whole page, and tries the arrows wherever it stops on anything but a control.
fn panes_of(tab: BrowserTab) -> Int {
  expect tab.count(css("canvas:not(#scenery, {pane})")) == 0
  expect not tab.overflows_horizontally(css("main section > :not({pane}, .stage)"))
  var stops = 0
  tab.focus("How to play")
  for _ in 0..tab.count(css("main :is(button:enabled, input, {pane})")) {
    tab.press("tab")
    if tab.count(css(":focus:not(button, input)")) == 0 { continue }
    stops += 1
    for key in ["up", "right", "down", "left"] { tab.press(key) }
    expect text_of(tab, "#daylight") == "Day 2 · 9 crossings left"
  }

  stops
}

test "the arrows still walk after a click on the notebook or the model" {
  set_time_limit(2m)
  tab = well_trodden()
  tab.click("Check my map")
  for target in [".notebook", "#model"] {
    tab.click(css(target))
    tab.press("left")
  }

  expect text_of(tab, "#daylight") == "Day 2 · 7 crossings left"
}
