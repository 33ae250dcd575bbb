import ./chart { Join }
import ./outing { Deed }

test "a new parish replaces one that has been given up, and leaves the villages alone" {
  var journey = Journey {}
  for place in [Place.village(:askew), :uncharted(2, 7), :uncharted(3, 7), :uncharted(3, 7)] {
    if place == :uncharted(3, 7) { journey.give_up(:uncharted(2, 7)) }
    journey.travel(place)
    journey.update(place, (progress, world) => progress.do(world, :cross(:top)))
  }

  expect journey.visits.size == 2 and journey.progress_in(:village(:askew)).deeds.size == 1
  expect journey.progress_in(:uncharted(3, 7)).deeds.size == 2
}

test "a parish that's untouched or mapped makes way for a new one, and isn't kept" {
  var journey = Journey {}
  journey.travel(:uncharted(2, 7))
  journey.travel(:uncharted(3, 7))
  journey.update(:uncharted(3, 7), (progress, world) => {
    for join in world.chart.joins() { progress.join(world, join) }
  })

  expect journey.unfinished_parish() == :uncharted(3, 7)
  journey.update(:uncharted(3, 7), (progress, world) => progress.check(world))
  journey.travel(:uncharted(4, 7))
  expect journey.place == :uncharted(4, 7) and journey.visits.size == 0
}

test "what's done in any place is in the saved text, and is there after a trip elsewhere" (
  place: Place,
  deeds: List<Deed>,
  joins: List<Join>,
) {
  var journey = Journey {}, progress = Progress()
  journey.travel(place)
  for deed in deeds {
    journey.update(place, (it, world) => it.do(world, deed))
    progress.do(place.world(), deed)
  }

  for join in joins {
    journey.update(place, (it, world) => it.join(world, join))
    progress.join(place.world(), join)
  }

  journey.travel(:village(:thrice))
  journey = json.decode<Journey>(json.encode(journey))
  journey.travel(place)
  expect journey.place == place and journey.progress_in(place) == progress
}
