// What's there after a reload, saves from earlier releases, and saves that can't be read.
import json
import test_tabs { BrowserTab, css, wait }
import ./helpers {
  corners_of_r, draw, go_to, hitherby_joins, loop_link, make, open_page, text_of, walk,
}
import ./rules/outing { Deed }
import ./rules/villages { Village }

with test_tabs

const notice = "Your saved game couldn't be read, so a new one has begun."

test "the walk is still there after a reload, even one in mid-stride" {
  set_time_limit(2m)
  tab = open_page(is_animated: true)
  for key in ["right", "up"] { tab.press(key) }
  wait(3s)
  tab.press("left")
  tab.reload()
  wait(2s)
  expect text_of(tab, "#daylight") == "Day 1 · 7 crossings left"
  expect corners_of_r(tab) == [(-87, 133)]
}

test "a walk and a join in a parish of two fields are there after a reload" {
  set_time_limit(2m)
  tab = open_page()
  go_to(tab, "2 fields")
  tab.click("Walk up")
  draw(tab, "R top-F top")
  tab.reload()
  expect text_of(tab, "#daylight, #tally") == "Day 1 · 8 crossings left | 1 of 4 joins"
}

test "a walk of thirty days is all there after a reload" {
  set_time_limit(5m)
  tab = open_page()
  go_to(tab, "Much Contrary")
  for _ in 0..30 {
    for _ in 0..6 { tab.press("right") }
    tab.press("z")
  }

  tab.press("right")
  tab.reload()
  expect text_of(tab, "#daylight") == "Day 31 · 5 crossings left"
  expect text_of(tab, "#sighting") == "The village. The R is mirrored and upside down."
}

test "a walk of a year goes on, and its notebook has every line" {
  set_time_limit(5m)
  tab = open_page()
  day = (List.filled(6, Deed.cross(:right)) + [:sleep]).map(deed => json.encode(deed)).join(",")
  year = List.filled(365, day).join(",")
  save = `{"place": {"village": "contrary"}, "visits": {"contrary": {"deeds": [YEAR]}}}`
  tab.store(:local, "journey", save.replace("YEAR", year))
  tab.press("right")
  tab.reload()
  expect text_of(tab, "#daylight") == "Day 366 · 5 crossings left"
  expect text_of(tab, "#sighting") == "The village. The R is mirrored and upside down."
  expect tab.count(css(".notebook li")) == 365 * 7 + 2
  expect text_of(tab, ".notebook li:last-child") == "2191"
}

test "a game that the first release saved still opens, with its map in ink" {
  set_time_limit(2m)
  tab = open_page()
  tab.store(
    :local,
    "journey",
    """
      \{"place": \{"village": "contrary"}, "uncharted": \{"uncharted": [2, 7]}, "visits": \{"contrary": \{
        "deeds": [\{"cross": "top"}],
        "threads": [
          \{"from": \{"field": 0, "side": "top"}, "to": \{"field": 0, "side": "bottom"}, "is_twisted": false},
          \{"from": \{"field": 0, "side": "right"}, "to": \{"field": 0, "side": "left"}, "is_twisted": true}
        ],
        "wrong_maps": [], "score": \{"days": 1, "crossings": 1, "wrong_maps": 0}, "best_stars": 3
      }}}
      """,
  )
  tab.reload()
  expect text_of(tab, "#discovery") == "You've been walking on a Klein bottle"
  expect text_of(tab, "#daylight") == "Day 1 · 5 crossings left"
  expect tab.count(css(".edge:disabled")) == 4 and tab.count(css(".joins")) == 0
  expect text_of(tab, ".edge") == "1 | 2 | 1 | 2" and tab.count(css(".twist")) == 1
}

test "a sign that an earlier release let you plant after the fog had lifted still stands" {
  set_time_limit(2m)
  tab = open_page()
  tab.store(
    :local,
    "journey",
    """
      \{"visits": \{"hitherby": \{
        "deeds": [\{"cross": "top"}, "plant"],
        "threads": JOINS,
        "score": \{"days": 1, "crossings": 0, "wrong_maps": 0}, "best_stars": 3
      }}}
      """.replace("JOINS", json.encode(Village.hitherby.world().chart.joins())),
  )
  tab.reload()
  expect text_of(tab, "#discovery") == "You've been walking on a sphere"
  expect text_of(tab, "#sighting") == "A meadow. The F is upright."
  walk(tab, "down right")
  expect text_of(tab, "#sighting") == "A meadow. The F is upside down."
}

test "a save from before there were worlds of your own keeps its parish, and all else, when one is made" {
  set_time_limit(2m)
  tab = open_page()
  tab.store(
    :local,
    "journey",
    """
      \{"place": \{"uncharted": [2, 7]}, "uncharted": \{"uncharted": [2, 7]}, "visits": \{
        "uncharted-2-7": \{"deeds": [\{"cross": "top"}]}, "askew": \{"best_stars": 2}
      }}
      """,
  )
  tab.reload()
  make(tab, "Loop", 1, "R top-R bottom, R right~R left")
  tab.reload()
  tab.click("Villages")
  expect tab.name_of(css("[aria-label='Nether Askew'] .stars")) == "2 of 3 stars"
  tab.click("Uncharted parish no. 7")
  expect text_of(tab, "#daylight") == "Day 1 · 8 crossings left"
}

test "a save that can't be read gets a notice, which stays until it's dismissed" {
  set_time_limit(2m)
  tab = open_page(save: "not json")
  expect text_of(tab, ".paper h2") == "A map of Hitherby" and tab.is_visible(notice)
  walk(tab, "up")
  wait(1m)
  expect text_of(tab, "#daylight") == "Day 1 · 8 crossings left" and tab.is_visible(notice)
  expect tab.stored(:local, "journey.unread") == "not json"
  tab.click("Dismiss")
  expect not tab.is_visible(notice)
  tab.reload()
  wait(1s)
  expect text_of(tab, "#daylight") == "Day 1 · 8 crossings left" and not tab.is_visible(notice)
}

const unreadable_saves: List<Text> = [
  "",
  "null",
  `{"place": {"village": "ask`,
  `{"place": {"village": "atlantis"}}`,
  `{"place": {"uncharted": [5, 7]}}`,
  `{"visits": {"hitherby": {"deeds": ["fly"]}}}`,
]

test "whatever is wrong with a save, a screen reader is told once, and the text is kept" {
  set_time_limit(2m)
  text = each(unreadable_saves)
  tab = open_page(save: text)
  walk(tab, "up")
  expect tab.count(css("[role=alert] *", text: notice)) == 1
  expect text_of(tab, "#daylight, .paper h2") == "Day 1 · 8 crossings left | A map of Hitherby"
  expect tab.stored(:local, "journey.unread") == text
}

test "a save that can't be read starts a new game, and a full device doesn't stop one" {
  set_time_limit(2m)
  tab = open_page()
  tab.store(:local, "journey", `{"place": {"village": "atlantis"}}`)
  tab.reload()
  tab.set_storage_full(true)
  tab.click("Walk up")
  expect text_of(tab, ".paper h2") == "A map of Hitherby"
  expect text_of(tab, "#daylight") == "Day 1 · 8 crossings left"
}

test "a link doesn't hide that the save couldn't be read" {
  set_time_limit(2m)
  first = open_page()
  first.store(:local, "journey", "not json", is_heard: false)
  tab = open_page(at: loop_link)
  expect text_of(tab, ".paper h2") == "A map of Loop"
    and tab.stored(:local, "journey.unread") == "not json"
  expect tab.is_visible(notice)
}

test "there's no notice on a first visit, or for a save that can be read, even an edited one" {
  set_time_limit(2m)
  tab = open_page()
  expect not tab.is_visible(notice)
  edited = `{"visits": {"hitherby": {"score": {"days": 1, "crossings": 0, "wrong_maps": 0}}}}`
  tab.store(:local, "journey", edited)
  tab.reload()
  wait(1s)
  expect text_of(tab, "#discovery") == "You've been walking on a sphere"
  expect not tab.is_visible(notice)
}

test "a tab that's open keeps its game if the save is spoiled, and so has no notice" {
  set_time_limit(2m)
  tab = open_page(save: `{"place": {"village": "thrice"}}`)
  tab.store(:local, "journey", "not json", is_heard: each(true, false))
  walk(tab, "up")
  expect not tab.is_visible(notice)
  tab.reload()
  expect text_of(tab, "#daylight, .paper h2") == "Day 1 · 11 crossings left | A map of Thrice Lost"
}

test "in any window the notice is in sight, and the whole game can be played beside it" {
  set_time_limit(2m)
  (width, height) = each((320, 568), (390, 844), (844, 390), (1280, 800))
  tab = open_page(size: (width, height), save: "not json")
  expect_in_sight(tab, width, height)
  walk(tab, "up down left right right")
  tab.click("Plant sign F")
  draw(tab, hitherby_joins)
  tab.scroll_by(css(".joins"), 0.0, 2000.0)
  wait(1s)
  expect not tab.bounding_box(css(".paper footer")).overlaps(tab.bounding_box(css(".toast")))
  tab.click("Check my map")
  expect_in_sight(tab, width, height)
  go_to(tab, "4 fields")
  expect text_of(tab, "#tally") == "0 of 8 joins"
  expect_in_sight(tab, width, height)
}

fn expect_in_sight(tab: BrowserTab, width: Int, height: Int) {
  box = tab.bounding_box(css("*", text: notice))
  expect box.x >= 0.0 and box.x + box.width <= F64(width)
  expect box.y >= 0.0 and box.y + box.height <= F64(height)
}

test "a board that can't be read is begun again, and says so, and the game is kept" {
  set_time_limit(2m)
  tab = open_page()
  walk(tab, "right")
  tab.store(:local, "board", `{"field_count": 5}`)
  tab.reload()
  go_to(tab, "Make a world")
  alert = "Your saved board couldn't be read, so this is a new one."
  expect tab.is_visible(alert)
  tab.click("3 squares")
  expect not tab.is_visible(alert) and tab.stored(:local, "board.unread") == `{"field_count": 5}`
  expect text_of(tab, "#daylight") == "Day 1 · 8 crossings left"
}
