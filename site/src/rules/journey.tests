test "a new uncharted parish replaces the last, and leaves the villages alone" {
  var journey = Journey {}
  for place in [Place.village(:askew), :uncharted(2, 7), :uncharted(3, 7), :uncharted(3, 7)] {
    journey.travel(place)
    journey.update(place, (progress, world) => progress.do(world, :cross(:top)))
  }

  expect journey.visits.size == 2 and journey.progress_in(:village(:askew)).deeds.size == 1
  expect journey.progress_in(:uncharted(3, 7)).deeds.size == 2
}
