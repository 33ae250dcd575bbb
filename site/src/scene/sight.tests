import random
import ../rules/chart { FieldCount }
import ../rules/facing { Facing }
import ../rules/villages { laid_out, uncharted }

const reach = Vector { x: 3.0, y: 3.0 }

test "on a plain doughnut, the village is upright wherever you look" {
  glimpses = look_around(laid_out(1, "0t-0b 0r-0l"), Pose {}, Vector {}, reach)
  expect glimpses.size == 49 and glimpses.all(glimpse => glimpse.pose == Pose {})
}

test "past a twist, every other village is mirrored" {
  for glimpse in look_around(laid_out(1, "0t~0b 0r-0l"), Pose {}, Vector {}, reach) {
    is_mirrored = [1.0, 3.0].has(glimpse.middle.y.abs())
    expect glimpse.pose == Pose { facing: Facing { is_mirrored } }
  }
}

// Walks in a straight line, and crosses each hedge as it comes.
fn walk_straight(world: World, from: Vector, to: Vector) -> (Vector, Pose) {
  var middle = Vector {}, pose = Pose {}
  loop {
    exits = Side.all.filter_map(side => {
      out = toward(side)
      (start, end) = (along(from - middle, out), along(to - middle, out))
      if end > 0.5 { ((0.5 - start) / (end - start), side) } else { none }
    })

    (_, side) = exits.min_by(exit => exit.0) else return (middle, pose)
    middle += toward(side)
    pose = world.cross(pose, side)
  }
}

fn along(point: Vector, direction: Vector) -> F64 { point.x * direction.x + point.y * direction.y }

test "each spot shows just the field that a straight walk finds" (count: FieldCount, seed: Int) {
  world = uncharted(count, seed)
  var rng = random.new(seed)
  eye = Vector { x: rng.float() - 0.5, y: rng.float() - 0.5 }
  spot = Vector { x: rng.float() - 0.5, y: rng.float() - 0.5 } * 4.9
  (middle, pose) = walk_straight(world, eye, spot)
  shown = look_around(world, Pose {}, eye, reach).filter(glimpse => {
    is_in_wedge =
      glimpse.wedges.any(it => it.first.precedes(spot - eye) and (spot - eye).precedes(it.last))
    glimpse.middle == middle and (is_in_wedge or glimpse.wedges.is_empty())
  })

  expect shown.map(glimpse => glimpse.pose) == [pose]
}

test "where three squares meet at a post, the view splits along the diagonal behind it" {
  world = laid_out(3, "0r-1l 0t-2b 1t-2r 0b-0l 1r-1b 2t-2l")
  beyond = look_around(world, Pose {}, Vector {}, reach)
    .filter(it => it.middle == Vector { x: 1.0, y: -1.0 })
  expect Set.of(beyond.map(it => it.pose.field)) == Set.of([1, 2])
  expect beyond.flat_map(it => it.seams()).count(ray => ray.is_along(Vector { x: 1.0, y: -1.0 }))
    == 1
}
