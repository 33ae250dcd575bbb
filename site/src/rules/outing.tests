import ./facing { Facing }
import ./villages { Village, uncharted }

fn in_hitherby(deeds: [Deed]) -> Outing { Outing.after(Village.hitherby.world(), deeds) }

test "a meadow has no sign until one is planted" {
  expect in_hitherby([:cross(:right)]).seen() is none
  expect in_hitherby([:cross(:right), :plant]).seen() == Pose { field: 1 }
}

test "a sign is upright when it's planted, and may be upside down later" {
  expect in_hitherby([:cross(:top), :plant]).seen() == Pose { field: 1 }
  expect in_hitherby([:cross(:top), :plant, :cross(:bottom), :cross(:right)]).seen()
    == Pose { field: 1, facing: Facing { top: :bottom } }
}

test "a field takes only one sign" {
  expect in_hitherby([:plant, :cross(:right), :plant, :plant]).signs.size == 2
}

test "the notebook doesn't show a sign that wasn't there yet" {
  outing = in_hitherby([:cross(:right), :cross(:left), :cross(:right), :plant])
  expect outing.notebook.map(entry => entry.seen?.field) == [some(0), none, some(0), some(1)]
}

test "night stops the walk, and sleep brings a new day with the signs still standing" {
  var outing = in_hitherby([:cross(:right), :plant, :sleep])
  expect outing.day == 1 and outing.daylight == 8
  for _ in 0..12 { outing.do(:cross(:right)) }
  expect outing.is_dark() and outing.crossings() == 9
  outing.do(:sleep)
  expect outing.day == 2 and outing.daylight == 9 and outing.signs.size == 2
}

test "there's a letter for every sign" (count: FieldCount, seed: Int, deeds: List<Deed>) {
  outing = Outing.after(uncharted(count, seed), deeds)
  expect outing.signs.size <= count <= letters.size
  expect outing.notebook.last()?.seen == outing.seen()
}

fn footprints(outing: Outing, is_foggy: Bool = true) -> List<Side> {
  Side.all.filter(direction => outing.shows_footprints(outing.pose, direction, is_foggy))
}

test "a crossing treads the lane that you leave by and the one that you come in by" {
  expect footprints(in_hitherby([])) == []
  expect footprints(in_hitherby([:cross(:right), :plant])) == [:left]
  expect footprints(in_hitherby([:cross(:right), :cross(:left)])) == [:right]
  expect footprints(in_hitherby([:cross(:right), :cross(:top)])) == [:bottom, :left]
}

test "a meadow's footprints are hidden until it has a sign or the fog has lifted" {
  twice = [Deed.cross(:right), :cross(:left), :cross(:left)]
  expect footprints(in_hitherby(twice)) == []
  expect footprints(in_hitherby(twice + [:plant])) == [:right, :left]
  expect footprints(in_hitherby(twice), is_foggy: false) == [:right, :left]
}

test "a step that's refused in the dark treads nothing, and nor does waking" {
  var outing = Outing.after(Village.contrary.world(), List.filled(6, Deed.cross(:right)))
  outing.do(:cross(:top))
  expect outing.is_dark() and footprints(outing) == [:right, :left]
  outing.do(:sleep)
  expect outing.day == 2 and footprints(outing) == [:right, :left]
}

test "footprints are at both ends of each join that's been crossed, from any pose" (
  count: FieldCount,
  seed: Int,
  deeds: List<Deed>,
) {
  world = uncharted(count, seed)
  var outing = Outing(world), exits = List<Edge>()
  for deed in deeds {
    if deed is :cross(direction) and outing.can(deed) { exits.push(outing.pose.edge_at(direction)) }
    outing.do(deed)
  }

  for pose, _ in world.routes() {
    for side in Side.all {
      (lane, direction) = (Edge { field: pose.field, side }, pose.facing.shows(side))
      is_crossed = exits.has(lane) or exits.has(world.passage(lane).to)
      is_signed = outing.signs.any(sign => sign.field == pose.field)
      expect outing.shows_footprints(pose, direction, false) == is_crossed
      expect outing.shows_footprints(pose, direction, true) == (is_crossed and is_signed)
    }
  }
}
