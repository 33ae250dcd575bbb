import ./chart { Join }
import ./outing { Deed }
import ./plan { Name }
import ./samples { dealt, plan_of }

test "a new parish replaces one that has been given up, and leaves the villages alone" {
  var journey = Journey {}
  for place in [Place.village(:askew), :uncharted(2, 7), :uncharted(3, 7), :uncharted(3, 7)] {
    if place == :uncharted(3, 7) { journey.give_up(:uncharted(2, 7)) }
    journey.travel(place)
    journey.update(place, (progress, world) => progress.do(world, :cross(:top)))
  }

  expect journey.visits.size == 2 and journey.progress_in(:village(:askew)).deeds.size == 1
  expect journey.progress_in(:uncharted(3, 7)).deeds.size == 2
}

test "a parish that's untouched or mapped makes way for a new one, and isn't kept" {
  var journey = Journey {}
  journey.travel(:uncharted(2, 7))
  journey.travel(:uncharted(3, 7))
  journey.update(:uncharted(3, 7), (progress, world) => {
    for join in world.chart.joins() { progress.join(world, join) }
  })

  expect journey.unfinished_parish() == :uncharted(3, 7)
  journey.update(:uncharted(3, 7), (progress, world) => progress.check(world))
  journey.travel(:uncharted(4, 7))
  expect journey.place == :uncharted(4, 7) and journey.visits.size == 0
}

test "what's done in any place is in the saved text, and is there after a trip elsewhere" (
  place: Place,
  deeds: List<Deed>,
  joins: List<Join>,
) {
  expect_kept(place, deeds, joins)
}

// A Place is never generated with a plan in it, so these are dealt.
test "so is what's done in one of the player's own worlds" (
  count: FieldCount,
  seed: Int,
  deeds: List<Deed>,
  joins: List<Join>,
) {
  expect_kept(:made(dealt("Mine", count, seed)), deeds, joins)
}

fn expect_kept(place: Place, deeds: [Deed], joins: [Join]) {
  var journey = Journey {}, progress = Progress()
  journey.travel(place)
  for deed in deeds {
    journey.update(place, (it, world) => it.do(world, deed))
    progress.do(place.world(), deed)
  }

  for join in joins {
    journey.update(place, (it, world) => it.join(world, join))
    progress.join(place.world(), join)
  }

  journey.travel(:village(:thrice))
  journey = json.decode<Journey>(json.encode(journey))
  journey.travel(place)
  expect journey.place == place and journey.progress_in(place) == progress
}

fn walk_in(edit journey: Journey, place: Place) {
  journey.travel(place)
  journey.update(place, (progress, world) => progress.do(world, :cross(:top)))
}

test "the same name and joins are one entry, and anything else is another" {
  (first, turned) = (plan_of("Loop", 1, "0t-0b 0r~0l"), plan_of("Loop", 1, "0t~0b 0r-0l"))
  renamed = plan_of("loop", 1, "0t-0b 0r~0l")
  var journey = Journey()
  for plan in [first, turned, renamed, plan_of("Loop", 1, "0l~0r 0b-0t")] {
    walk_in(edit journey, :made(plan))
  }

  expect journey.worlds == [renamed, turned, first] and journey.place == :made(first)
  expect journey.worlds.map(plan => journey.progress_in(:made(plan)).deeds.size) == [1, 1, 2]
}

test "a world that's named after another place neither shares its walk nor takes it away" {
  name = each<Name>("Hitherby", "hitherby", "Uncharted parish no. 7", "uncharted-2-7")
  plan = plan_of(name, 1, "0t-0b 0r-0l")
  var journey = Journey()
  walk_in(edit journey, :uncharted(2, 7))
  walk_in(edit journey, :village(:hitherby))
  before = copy journey
  walk_in(edit journey, :made(plan))
  expect journey.progress_in(:made(plan)).deeds.size == 1
  journey.remove(plan)
  expect journey == before
}

test "a save whose world has been damaged can't be read" {
  var journey = Journey()
  journey.travel(:made(plan_of("Loop", 1, "0t-0b 0r~0l")))
  text = json.encode(journey)
  expect json.try_decode<Journey>(text) == journey
  expect json.try_decode<Journey>(text.replace("w5afc", "w5afd")) is none
}
