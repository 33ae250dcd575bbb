// What opens and closes Villages, the board and How to play, and where that leaves the focus.
import test_tabs { css }
import ./helpers { click_all, draw, go_to, loop_link, open_link, open_page, text_of, walk }

with test_tabs

test "closing a dialog gives back the focus and the keys, and only one is open at a time" {
  set_time_limit(2m)
  tab = open_page()
  for (opener, left) in [("Villages", 8), ("How to play", 7)] {
    click_all(tab, "{opener}, Close")
    expect tab.is_focused(opener)
    tab.press("up")
    expect text_of(tab, "#daylight") == "Day 1 · {left} crossings left"
  }

  go_to(tab, "Make a world")
  expect tab.name_of(css("dialog[open]")) == "Make a world" and tab.count(css("dialog[open]")) == 1
  tab.click("Close")
  expect tab.count(css("dialog[open]")) == 0
  tab.press("up")
  expect text_of(tab, "#daylight") == "Day 1 · 6 crossings left"
}

test "a pasted link closes whatever was open, and a question about the last place goes unanswered" {
  set_time_limit(2m)
  tab = open_page()
  walk(tab, "right")
  for controls in ["Villages", "How to play", "Villages, Make a world", "Start afresh"] {
    click_all(tab, controls)
    open_link(tab, loop_link)
    expect text_of(tab, ".paper h2") == "A map of Loop" and tab.count(css("dialog[open]")) == 0
    go_to(tab, "Hitherby")
    expect text_of(tab, "#daylight") == "Day 1 · 8 crossings left"
  }
}

test "a damaged link leaves the board open, a whole one closes it, and it keeps its joins" {
  set_time_limit(2m)
  tab = open_page()
  go_to(tab, "Make a world")
  draw(tab, "R top-F top")
  open_link(tab, "/#hello")
  expect tab.is_visible("That link is damaged, so nothing was opened.")
  expect text_of(tab, "dialog[open] .ends") == "R top F top"
  open_link(tab, loop_link)
  expect tab.count(css("dialog[open]")) == 0 and text_of(tab, ".paper h2") == "A map of Loop"
  go_to(tab, "Make a world")
  expect text_of(tab, "dialog[open] :is(.ends, #outlook)")
    == "R top F top | 6 edges still need a partner."
}
