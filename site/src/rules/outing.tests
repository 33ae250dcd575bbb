import ./facing { Facing }
import ./villages { Village, uncharted }

fn in_hitherby(deeds: [Deed]) -> Outing { Outing.after(Village.hitherby.world(), deeds) }

test "a meadow has no sign until one is planted" {
  expect in_hitherby([:cross(:right)]).seen() is none
  expect in_hitherby([:cross(:right), :plant]).seen() == Pose { field: 1 }
}

test "a sign is upright when it's planted, and may be upside down later" {
  expect in_hitherby([:cross(:top), :plant]).seen() == Pose { field: 1 }
  expect in_hitherby([:cross(:top), :plant, :cross(:bottom), :cross(:right)]).seen()
    == Pose { field: 1, facing: Facing { top: :bottom } }
}

test "a field takes only one sign" {
  expect in_hitherby([:plant, :cross(:right), :plant, :plant]).signs.size == 2
}

test "the notebook doesn't show a sign that wasn't there yet" {
  outing = in_hitherby([:cross(:right), :cross(:left), :cross(:right), :plant])
  expect outing.notebook.map(entry => entry.seen?.field) == [some(0), none, some(0), some(1)]
}

test "night stops the walk, and sleep brings a new day with the signs still standing" {
  var outing = in_hitherby([:cross(:right), :plant, :sleep])
  expect outing.day == 1 and outing.daylight == 8
  for _ in 0..12 { outing.do(:cross(:right)) }
  expect outing.is_dark() and outing.crossings() == 9
  outing.do(:sleep)
  expect outing.day == 2 and outing.daylight == 9 and outing.signs.size == 2
}

test "there's a letter for every sign" (count: FieldCount, seed: Int, deeds: List<Deed>) {
  outing = Outing.after(uncharted(count, seed), deeds)
  expect outing.signs.size <= count <= letters.size
  expect outing.notebook.last()?.seen == outing.seen()
}
