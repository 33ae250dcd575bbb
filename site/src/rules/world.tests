import ./villages { laid_out }

test "joining opposite edges brings you back just as you left" {
  world = laid_out(1, "0t-0b 0r-0l")
  expect Side.all.all(direction => world.cross(Pose {}, direction) == Pose {})
}

test "joining neighbouring edges brings you back turned" {
  // Leaving by the top, you come in by the right edge, which is then behind you, at the bottom.
  world = laid_out(1, "0t-0r 0b-0l")
  expect world.cross(Pose {}, :top) == Pose { facing: Facing { top: :right } }
}

test "a twist mirrors you, and a second one undoes it" {
  world = laid_out(1, "0t~0b 0r-0l")
  expect world.walk(Pose {}, [:top]) == Pose { facing: Facing { is_mirrored: true } }
  expect world.walk(Pose {}, [:top, :top]) == Pose {}
}

test "a chart with a loose edge isn't a world" { expect World.of(Chart(1)) is none }

test "two fields that only join themselves aren't connected" {
  expect not laid_out(2, "0t-0b 0r-0l 1t-1b 1r-1l").is_connected()
}

test "each route leads to its pose" (field_count: FieldCount, seed: Int) {
  world = villages.uncharted(field_count, seed)
  for pose, route in world.routes() { expect world.walk(Pose {}, route) == pose }
}
