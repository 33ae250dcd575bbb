// Why the corners that `posts` puts together are those that a walker finds together.
part of surface

// A tip is one end of an edge, going clockwise. Each corner of a field has two.
data Tip { edge: Edge, is_end: Bool }

spec fn Tip.corner(self) -> Int {
  if @is_end { @edge.number() } else { start_of(@edge) }
}

// The tip that touches this one, on the other side of the hedge.
spec fn Tip.across(self, world: World) -> Tip {
  passage = world.chart.passage(@edge) else return self
  Tip { edge: passage.to, is_end: @is_end == passage.is_twisted }
}

spec fn agree_at(world: World, labels: [Int], tip: Tip) -> Bool {
  labels.get(tip.corner()) == labels.get(tip.across(world).corner())
}

spec fn agree_at_tips(world: World, labels: [Int]) -> Bool {
  labels.size == world.field_count() * 4 and every tip: Tip {
    if tip.edge.field < world.field_count() { agree_at(world, labels, tip) }
  }
}

// The tip that's ahead of the walker and to their right.
spec fn tip_ahead(pose: Pose, ahead: Side) -> Tip {
  Tip { edge: pose.edge_at(ahead), is_end: not pose.facing.is_mirrored }
}

proof fn a_crossing_passes_a_tip(world: World, pose: Pose, ahead: Side) {
  require pose.field < world.field_count()

  spec tip = tip_ahead(pose, ahead)
  claim corner_between(pose, ahead, ahead.clockwise()) == tip.corner()
  claim corner_between(world.cross(pose, ahead), ahead.opposite(), ahead.clockwise())
    == tip.across(world).corner()
}

proof fn walking_passes_every_tip(world: World, labels: [Int]) {
  claim stay_put(world, labels) == agree_at_tips(world, labels)

  if stay_put(world, labels) {
    prove every tip: Tip {
      if tip.edge.field < world.field_count() { agree_at(world, labels, tip) }
    } by {
      pose = Pose { field: tip.edge.field, facing: Facing { is_mirrored: not tip.is_end } }
      ahead = pose.facing.shows(tip.edge.side)
      a_crossing_passes_a_tip(world, pose, ahead)
    }
  } else if agree_at_tips(world, labels) {
    prove every pose: Pose {
      every ahead: Side {
        if pose.field < world.field_count() {
          labels[corner_between(pose, ahead, ahead.clockwise())]
            == labels[corner_between(world.cross(pose, ahead), ahead.opposite(), ahead.clockwise())]
        }
      }
    } by {
      a_crossing_passes_a_tip(world, pose, ahead)
    }
  }
}

proof fn walking_finds_the_touching_corners(world: World, pairs: [(Int, Int)], labels: [Int]) {
  require labels.size == world.field_count() * 4
  require pairs == world.chart.joins().flat_map(touching_corners)
  claim stay_put(world, labels) == groups.keeps_together(labels, pairs)

  walking_passes_every_tip(world, labels)
  joins = world.chart.joins()
  prove groups.keeps_together(labels, pairs)
    == every join in joins { groups.keeps_together(labels, touching_corners(join)) }
  if agree_at_tips(world, labels) {
    prove every join in joins { groups.keeps_together(labels, touching_corners(join)) } by {
      a_join_has_two_tips(world, labels, join)
    }
  } else if groups.keeps_together(labels, pairs) {
    prove every tip: Tip {
      if tip.edge.field < world.field_count() { agree_at(world, labels, tip) }
    } by {
      passage = world.passage(tip.edge)
      out = Join { from: tip.edge, to: passage.to, is_twisted: passage.is_twisted }
      back = Join { from: passage.to, to: tip.edge, is_twisted: passage.is_twisted }
      prove joins.has(out) or joins.has(back)
      a_join_has_two_tips(world, labels, out)
      a_join_has_two_tips(world, labels, back)
    }
  }
}

proof fn a_join_has_two_tips(world: World, labels: [Int], join: Join) {
  require labels.size == world.field_count() * 4 and world.chart.has(join)

  spec is_kept = groups.keeps_together(labels, touching_corners(join))
  claim is_kept
    == (agree_at(world, labels, Tip { edge: join.from, is_end: false })
      and agree_at(world, labels, Tip { edge: join.from, is_end: true }))
  claim is_kept
    == (agree_at(world, labels, Tip { edge: join.to, is_end: false })
      and agree_at(world, labels, Tip { edge: join.to, is_end: true }))
}

proof fn a_range_has_its_size(numbers: [Int], count: Int) {
  require 0 <= count and numbers.size <= 16
  require every number in numbers { 0 <= number < count }
  require every number in 0..count { numbers.has(number) }
  claim Set.of(numbers).size == count

  pigeonhole_in_range(Set.of(numbers).keys(), number => number, 0, count)
  pigeonhole(range_list(0, count), number => number, Set.of(numbers).keys())
}

// As many edges start a join as end one.
proof fn two_joins_a_field(world: World) {
  claim edges(world.field_count()).count(edge => world.chart.starts_a_join(edge))
    == 2 * world.field_count()

  all = edges(world.field_count())
  starts = all.filter(edge => world.chart.starts_a_join(edge))
  ends = all.filter(edge => not world.chart.starts_a_join(edge))
  pigeonhole(starts, edge => world.chart.passage(edge)?.to else edge, ends)
  pigeonhole(ends, edge => world.chart.passage(edge)?.to else edge, starts)
}
