// These read the canvas back in Wits End, where each of four fields can be met in all eight
// facings.
import test_tabs { BrowserTab, TestColor, css, wait }
import ../helpers {
  clear_share, color_in_field, colors_in_field, foggy_share, footprints, is_slate, open_page,
  store_game, text_of,
}
import ../rules/chart { Field, Join }
import ../rules/facing { Side }
import ../rules/journey { Place }
import ../rules/outing { Deed, letters }
import ../rules/samples { journey_in }
import ../rules/villages { Village }
import ../rules/world { Pose }
import ../words
import ./vector { toward }

with test_tabs

const wits_end = Village.wits_end.world()

// Shows Wits End after these deeds.
fn load(tab: BrowserTab, deeds: [Deed], is_solved: Bool = false) {
  joins: List<Join> = if is_solved { wits_end.chart.joins() } else { [] }
  store_game(
    tab,
    journey_in(:village(:wits_end), deeds: deeds, joins: joins, is_checked: is_solved),
  )
  wait(500ms)
}

fn crossing(steps: [Side]) -> List<Deed> { steps.map(step => Deed.cross(step)) }

// Plants a sign in each meadow, in a different facing each time. A night follows each, so that the
// next walk starts from the village in a good light.
fn planting() -> List<Deed> {
  var deeds = List<Deed>()
  for pose in [
    Pose { field: 3, facing: Facing { top: :left, is_mirrored: true } },
    Pose { field: 1 },
    Pose { field: 2, facing: Facing { top: :right } },
  ] {
    deeds += crossing(wits_end.routes()[pose])
      + [:plant]
      + crossing(List.filled(15, Side.top))
      + [:sleep]
  }

  deeds
}

// Each look that the caption can give, with where it puts a spot of an upright picture, and how the
// notebook draws it. This is worked out by hand from the words.
table as_told(look: Str, x: F64, y: F64) -> (Vector, Str) {
  "upright"                                         | _  | _ => (Vector { x, y }, "rotate(0) scale(1 1)")
  "sideways, with its top to the right"             | _  | _ => (Vector { x: -y, y: x }, "rotate(90) scale(1 1)")
  "upside down"                                     | _  | _ => (Vector { x: -x, y: -y }, "rotate(180) scale(1 1)")
  "sideways, with its top to the left"              | _  | _ => (Vector { x: y, y: -x }, "rotate(270) scale(1 1)")
  "upright but mirrored"                            | _  | _ => (Vector { x: -x, y }, "rotate(0) scale(-1 1)")
  "mirrored and sideways, with its top to the right" | _ | _ => (Vector { x: -y, y: -x }, "rotate(90) scale(-1 1)")
  "mirrored and upside down"                        | _  | _ => (Vector { x, y: -y }, "rotate(180) scale(-1 1)")
  "mirrored and sideways, with its top to the left" | _  | _ => (Vector { x: y, y: x }, "rotate(270) scale(-1 1)")
  else => panic("the caption has no such look")
}

// Spots that are inked and spots that are bare, from the middle of each upright letter. They tell
// it from the other letters, and from its own reflections.
table pattern_of(letter: Str) -> (List<(Int, Int)>, List<(Int, Int)>) {
  "R"  => ([(-13, 7), (0, -24), (15, -11), (13, 21)], [(14, 7), (-1, 22)])
  "F"  => ([(-11, 18), (12, -24), (5, -1)], [(11, 18), (12, -12)])
  "G"  => ([(-18, 0), (0, -24), (0, 24), (8, 3)], [(-7, 3), (15, -7)])
  "J"  => ([(11, -10), (0, -24), (-13, 14)], [(-11, -10), (-14, -22)])
  else => panic("there's no such letter")
}

// Reads a caption such as "A meadow. The F is upside down."
fn letter_and_look(caption: Str) -> (Text, Text) {
  (place, look) = caption.cut_text(" is ")
  (place[place.size - 1..], (look else panic("the caption has no sign")).replace(".", ""))
}

// Whether the field around `middle` has its sign just where and how the caption says.
fn is_painted(
  tab: BrowserTab,
  caption: Str,
  middle: Vector = Vector {},
  share: F64 = foggy_share,
) -> Bool {
  (letter, look) = letter_and_look(caption)
  (inked, bare) = pattern_of(letter)
  (inked + bare).all(((x, y)) => {
    spot = middle + as_told(look, 100.0 + F64(x), -112.0 + F64(y)).0
    color = color_in_field(tab, spot.x, spot.y, share: share)
    darkest = min(color.r, min(color.g, color.b))
    if inked.has((x, y)) { darkest < 130 } else { darkest > 170 }
  })
}

test "each letter lies as the caption and the notebook say, in all eight facings" {
  set_time_limit(5m)
  tab = open_page()
  var captions = Set<Text>()
  for _, route in wits_end.routes() {
    load(tab, planting() + crossing(route))
    caption = text_of(tab, "#sighting")
    captions.add(caption)
    (letter, look) = letter_and_look(caption)
    expect letters.filter(other => is_painted(tab, "The {other} is {look}.")) == [letter]

    // The church's slate roof goes with the R, and is in no meadow.
    roof = as_told(look, -80.0, -92.0).0
    expect is_slate(color_in_field(tab, roof.x, roof.y)) == (letter == "R")
    note = ".notebook li:last-child .tile"
    expect tab.name_of(css(note)) == caption
    expect tab.attribute(css("{note} .sketch"), "transform") == as_told(look, 0.0, 0.0).1
    expect tab.attribute(css("{note} .sketch > :last-child path"), "d")
      == art.letter(letters.find(letter) else panic("it's a letter")).path
  }

  expect captions.size == 32
}

test "once the fog has lifted, the next field's sign lies as it will when you get there" {
  set_time_limit(5m)
  tab = open_page()
  tab.resize(1500, 1100)
  for start in [Pose {}, Pose { field: 1, facing: Facing { top: :right, is_mirrored: true } }] {
    deeds = planting() + crossing(wits_end.routes()[start])
    captions = Side.all.map(direction => {
      load(tab, deeds + [:cross(direction)])
      text_of(tab, "#sighting")
    })

    load(tab, deeds, is_solved: true)
    expect is_painted(tab, text_of(tab, "#sighting"), share: clear_share)
    for direction in Side.all {
      expect is_painted(
        tab,
        captions[Int(direction)],
        middle: toward(direction) * 400.0,
        share: clear_share,
      )
    }
  }
}

// A walk to each pose. They all take eight steps, so that they all end in the same light.
fn equal_walks() -> Map<Pose, List<Side>> {
  var walks = Map<Pose, List<Side>>()
  walks[Pose {}] = []
  for _ in 0..8 {
    var longer = Map<Pose, List<Side>>()
    for pose, steps in walks {
      for direction in Side.all {
        longer[wits_end.cross(pose, direction)] = steps + [direction]
      }
    }

    walks = longer
  }

  walks
}

// These cover the walker's own field, and as much of the next ones as the canvas shows.
const grid: List<Vector> =
  List.filled_by(17 * 13, i => Vector { x: 40.0 * F64(i % 17 - 8), y: 40.0 * F64(i / 17 - 6) })

fn picture_of(tab: BrowserTab) -> List<TestColor> {
  colors_in_field(tab, grid.map(spot => (spot.x, spot.y)))
}

// The spots at which the canvas isn't this picture.
fn changes_from(picture: [TestColor], tab: BrowserTab) -> List<Vector> {
  now = picture_of(tab)
  List.filled_by(grid.size, i => i).filter(i => now[i] != picture[i]).map(i => grid[i])
}

fn blank_meadow(tab: BrowserTab) -> List<TestColor> {
  // In a narrow window, a long caption wraps and so resizes the canvas. The first frame after that
  // is off by one shade here and there.
  tab.resize(1400, 600)
  wait(500ms)
  load(tab, crossing(equal_walks()[Pose { field: 1 }]))
  picture_of(tab)
}

test "in fog, a meadow with no sign gives away neither which one it is nor how it lies" {
  set_time_limit(5m)
  tab = open_page()
  blank = blank_meadow(tab)
  walks = equal_walks()
  expect walks.size == 32
  for pose, steps in walks {
    load(tab, crossing(steps))
    if pose.field == 0 {
      expect changes_from(blank, tab).size > 10
      continue
    }

    expect changes_from(blank, tab) == [] and footprints(tab) == ""
    expect text_of(tab, "#sighting, .caption button") == "A meadow with no sign. | Plant sign F"
    expect tab.count(css(".notebook li:last-child .tile *, .square.here")) == 0
  }
}

// What's painted in the three frames of a stride, which are before, at and after the hedge. The
// spots are on each side of the lane.
fn film_stride(tab: BrowserTab, direction: Side) -> List<List<TestColor>> {
  spots =
    grid.filter(spot => (if direction is :left | :right { spot.y } else { spot.x }).abs() == 120.0)
  tab.press(words.way(direction))
  List.filled_by(3, _ => {
    wait(250ms)
    colors_in_field(tab, spots.map(spot => (spot.x, spot.y)))
  })
}

// The page is loaded afresh, so that the fog has always drifted as far.
fn stride_from(start: Pose, direction: Side, tab: BrowserTab) -> List<List<TestColor>> {
  load(tab, crossing(equal_walks()[start]))
  tab.reload()
  wait(1s)
  film_stride(tab, direction)
}

test "in fog, a stride any way between meadows with no sign gives nothing away either" {
  set_time_limit(10m)
  (tab, direction) = (open_page(is_animated: true), each(Side.all))
  tab.resize(1400, 600)
  starts = wits_end.routes()
    .keys()
    .filter(pose => pose.field > 0 and wits_end.cross(pose, direction).field > 0)
  expect starts.size == 20
  frames = stride_from(starts[0], direction, tab)
  expect frames[0] != frames[1] and frames[1] != frames[2]
  expect starts.filter(start => stride_from(start, direction, tab) != frames) == []
}

fn film_walk(tab: BrowserTab, place: Place, deeds: [Deed]) -> List<List<TestColor>> {
  var frames = List<List<TestColor>>()
  store_game(tab, journey_in(place))
  tab.reload()
  wait(1s)
  for deed in deeds {
    if deed is :cross(direction) { frames += film_stride(tab, direction) } else { tab.press("p") }
    wait(500ms)
  }

  frames
}

// Takes this walk in a village, and in a parish where it fills the notebook in just the same way
// but never comes to the same meadow. If either showed what it keeps there, they'd differ.
fn expect_alike_in_fog(village: Village, deeds: [Deed]) {
  (world, steps) =
    (village.world(), deeds.filter_map(deed => if deed is :cross(way) { some(way) } else { none }))
  twin = List
    .filled_by(2000, seed => Place.uncharted(world.field_count(), seed))
    .first_where(place => {
      other = place.world()
      Outing.after(other, deeds).notebook == Outing.after(world, deeds).notebook
        and List.filled_by(steps.size, at => steps[..=at]).all(walked => {
          (here, there) = (world.walk(Pose {}, walked), other.walk(Pose {}, walked))
          here.field == 0 or here.field != there.field
        })
    })

  tab = open_page(is_animated: true)
  tab.resize(1400, 600)
  frames = film_walk(tab, :village(village), deeds)
  expect frames[0] != frames[1]
  expect film_walk(tab, twin else panic("no parish is like it"), deeds) == frames
}

test "in fog, no frame of a walk right, up and down shows a sheep, a haystack or a tree" {
  set_time_limit(5m)
  expect_alike_in_fog(:wits_end, crossing([:right, :top, :bottom]))
}

test "in fog, nor does a stride any way between the village and a meadow with no sign" {
  set_time_limit(5m)
  direction = each(Side.all)
  expect_alike_in_fog(:thrice, crossing([direction, direction.opposite()]))
}

test "in fog, nor does a stride any way between a meadow with a sign and one with none" {
  set_time_limit(5m)
  (first, direction) =
    each<(Side, Side)>((:right, :top), (:right, :right), (:right, :bottom), (:top, :left))
  there = crossing([first]) + [:plant, :cross(direction)]
  expect Outing.after(wits_end, there).seen() is none
  expect_alike_in_fog(:wits_end, there + [:cross(direction.opposite())])
}

test "in fog, a sign and footprints are all that a meadow gains, and the others stay blank" {
  set_time_limit(5m)
  tab = open_page()
  blank = blank_meadow(tab)
  for field in 1..4 {
    load(tab, crossing(equal_walks()[Pose { field }]) + [:plant])
    changes = changes_from(blank, tab)
    expect changes.size > 0
      and changes.all(spot => 55.0 < spot.x < 145.0 and -160.0 < spot.y < -30.0)
    expect footprints(tab) != ""
  }

  // This plants the F in meadow 1 on the way to meadow 2.
  load(
    tab,
    crossing([:right]) + [:plant] + crossing([:right, :top, :bottom, :top, :bottom, :top, :bottom]),
  )
  expect changes_from(blank, tab) == [] and footprints(tab) == ""
}

// The spots along the walker's four lanes that are under a footprint.
fn prints_of(tab: BrowserTab) -> List<Vector> {
  spots = Side.all.flat_map(side => [69.0, 97.0].flat_map(along => {
    [-8.0, 8.0].map(aside => toward(side) * along + toward(side.clockwise()) * aside)
  }))

  spots.filter(spot => color_in_field(tab, spot.x, spot.y).r < 110)
}

test "each footprint lies as the caption says that the village does, in all eight facings" {
  set_time_limit(5m)
  tab = open_page()
  routes = wits_end.routes().filter((pose, _) => pose.field == 0)
  expect routes.size == 8
  for _, route in routes {
    deeds = crossing([:right, :left] + route)
    load(tab, deeds)
    look = letter_and_look(text_of(tab, "#sighting")).1

    // In the upright village, each trail starts with a left foot.
    expected = Side.all
      .filter(side => Outing.after(wits_end, deeds).shows_footprints(Pose {}, side, true))
      .flat_map(side => {
        (along, aside) = (toward(side), toward(side.clockwise()))
        [along * 69.0 - aside * 8.0, along * 97.0 + aside * 8.0]
      })
      .map(spot => as_told(look, spot.x, spot.y).0)
    prints = prints_of(tab)
    expect prints.size == expected.size > 0 and expected.all(spot => prints.has(spot))
  }
}

test "once the fog has lifted, each meadow has something of its own" {
  set_time_limit(5m)
  tab = open_page()
  colors = List.filled_by(3, meadow => {
    load(tab, crossing(wits_end.routes()[Pose { field: Field(meadow + 1) }]), is_solved: true)
    color_in_field(tab, -110.0, -105.0, share: clear_share)
  })

  // These are a sheep, a haystack and an apple tree.
  expect colors.map(color => (color.r > 200, color.b > 200))
    == [(true, true), (true, false), (false, false)]
}

test "the fog is down until the map is right, and is back at once after a fresh start" {
  set_time_limit(5m)
  tab = open_page(is_animated: true)
  wait(4s)
  upright_r = "The village. The R is upright."
  expect is_painted(tab, upright_r)
  tab.resize(1500, 1100)
  load(tab, [], is_solved: true)
  wait(4s)
  expect is_painted(tab, upright_r, share: clear_share)
  load(tab, [])
  expect is_painted(tab, upright_r)
}
