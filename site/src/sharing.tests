// Sending a link, and opening one that's whole or damaged. Its form is in rules/link.tests.
import test_tabs { css, wait }
import ./helpers {
  click_all, doughnut, draw, go_to, loop_link, make, open_link, open_page, own_worlds, send,
  text_of, title_of, walk,
}

with test_tabs

const notice = "That link is damaged, so nothing was opened."

test "a friend walks in the world that was sent, in fog, and maps it" {
  set_time_limit(3m)
  maze = "R top-G left, R right~F top, R bottom-G bottom, R left-J left, F right-G right, F bottom-J top, F left-G top, J right~J bottom"
  tab = open_page()
  walk(tab, "right")
  expect not tab.is_visible("Send this world")
  go_to(tab, "Make a world")
  tab.click("4 squares")
  tab.type("Name", "Pozzy's Maze")
  tab.press("left")
  draw(tab, maze)
  expect text_of(tab, "#outlook, .reasons strong")
    == "This would be a projective plane with two handles. | 1 post − 8 joins + 4 fields = −3"
  tab.click("Walk in it")
  sent = send(tab)
  go_to(tab, "Hitherby")
  expect text_of(tab, "#daylight, #sighting") == "Day 1 · 8 crossings left | A meadow with no sign."

  friend = open_page(at: sent, browser: "friend")
  expect text_of(friend, ".paper h2, #tally") == "A map of Pozzy's Maze | 0 of 8 joins"
  expect friend.address() == "/" and not friend.is_visible(notice)

  expect not friend.has_text(css("body"), "plane") and not friend.has_text(css("body"), "lifted")
  expect own_worlds(friend) == "Pozzy's Maze | Day 1 · 15 crossings left"
  walk(friend, "right")
  friend.click("Plant sign F")
  walk(friend, "up up")
  expect text_of(friend, "#daylight, #sighting")
    == "Day 1 · 12 crossings left | The village. The R is upright but mirrored."
  draw(friend, maze)
  friend.click("Check my map")
  expect friend.name_of(css("#feat .stars")) == "3 of 3 stars"
  expect text_of(friend, ".discovery button") == "Make a world"
    and friend.has_text(css("body"), "plane")
  expect send(friend) == sent
}

test "a damaged link changes nothing, and a whole one can be pasted into an open tab" {
  set_time_limit(2m)
  sender = open_page(browser: "sender")
  make(sender, "Loop", 1, "R top-R bottom, R right~R left")
  expect send(sender) == loop_link
  tab = open_page()
  walk(tab, "right")
  before = tab.stored(:local, "journey")
  for damaged in [loop_link[..loop_link.size - 1], "/#hello", "/#hello", "/#%zz", "/#é#/?"] {
    tab.visit(damaged)
    wait(1m)
    expect tab.is_visible(notice)
      and tab.address() == "/"
      and tab.stored(:local, "journey") == before
    expect text_of(tab, "#daylight, .paper h2") == "Day 1 · 8 crossings left | A map of Hitherby"
    expect own_worlds(tab) == ""
    tab.click("Dismiss")
    expect not tab.is_visible(notice)
  }

  for _ in 0..2 {
    open_link(tab, loop_link)
    expect text_of(tab, ".paper h2") == "A map of Loop" and tab.address() == "/"
    go_to(tab, "Hitherby")
  }

  tab.reload()
  wait(1s)
  expect text_of(tab, ".paper h2") == "A map of Hitherby" and not tab.is_visible(notice)
}

test "a parish arrives as one of your worlds, and leaves your own parish alone" {
  set_time_limit(3m)
  tab = open_page()
  go_to(tab, "3 fields")
  title = title_of(tab)
  walk(tab, "up")
  sent = send(tab)

  friend = open_page(browser: "friend")
  go_to(friend, "2 fields")
  walk(friend, "up")
  open_link(friend, sent)
  expect friend.count(css("dialog[open]")) == 0
  expect own_worlds(friend) == "{title} | Day 1 · 12 crossings left"
  walk(friend, "up")
  for way in "left down down right up left left".words() {
    expect text_of(friend, "#sighting") == text_of(tab, "#sighting")
    for each_tab in [tab, friend] {
      each_tab.press("p")
      each_tab.press(way)
    }
  }

  go_to(friend, css("ul:not(.worlds) li:nth-child(8) button"))
  expect text_of(friend, "#daylight, #tally") == "Day 1 · 8 crossings left | 0 of 4 joins"
  make(friend, "Mine", 1, doughnut)
  go_to(friend, "4 fields")
  friend.click("Give it up")
  expect own_worlds(friend)
    == "Mine | Day 1 · 6 crossings left | {title} | Day 1 · 4 crossings left"
}

test "any name travels as plain text, and a world that's removed comes back afresh from its link" {
  set_time_limit(3m)
  name = "<b>Café</b> & #1 🐑"
  tab = open_page()
  walk(tab, "right")
  make(tab, "Hitherby", 1, doughnut)
  expect text_of(tab, "#daylight") == "Day 1 · 6 crossings left"
  make(tab, name, 1, doughnut)
  sent = send(tab)
  friend = open_page(at: sent, browser: "friend")
  expect text_of(friend, ".paper h2") == "A map of {name}" and friend.count(css("b")) == 0

  walk(tab, "right")
  go_to(tab, "Remove {name}")
  tab.click("Cancel")
  expect text_of(tab, "#daylight") == "Day 1 · 5 crossings left"
  click_all(tab, "Remove {name}, Remove it, Close")
  for _ in 0..2 {
    expect text_of(tab, "#daylight, .paper h2, #tally")
      == "Day 1 · 8 crossings left | A map of Hitherby | 0 of 4 joins"
    tab.reload()
  }

  open_link(tab, sent)
  expect text_of(tab, "#daylight, .paper h2") == "Day 1 · 6 crossings left | A map of {name}"
}

test "a link keeps the page's query, and Back doesn't open it again" {
  set_time_limit(2m)
  tab = open_page(at: "/?class=4b")
  open_link(tab, "/?class=4b{loop_link[1..]}")
  expect tab.address() == "/?class=4b"
  tab.click("Send this world")
  expect tab.value("Link").ends_with("/?class=4b{loop_link[1..]}")
  tab.press("escape")
  go_to(tab, "Hitherby")
  tab.back()
  tab.forward()
  wait(1s)
  expect text_of(tab, ".paper h2") == "A map of Hitherby"
}

test "a link opens whatever is in the query" {
  set_time_limit(2m)
  tab = open_page(at: "/?from=a\\b{loop_link[1..]}")
  expect text_of(tab, ".paper h2") == "A map of Loop" and tab.address() == "/?from=a%5Cb"
}

test "the notice outlasts a good link, and doesn't pile up" {
  set_time_limit(2m)
  tab = open_page(at: "/#hello")
  for address in ["/#hello", "/#again", loop_link] { open_link(tab, address) }

  expect text_of(tab, ".paper h2") == "A map of Loop" and tab.count(css(".toast")) == 1
}
