// A world is a chart with no loose edges, so that it can be walked in for ever.
import ./chart { Chart, Edge, Field, FieldCount, Passage }
import ./facing { Facing, Side }

// The village is field 0, and a walk begins there with the village upright.
//
// A pose says which field the walker is in, and how it lies in front of them. They never see
// themselves turn.
pub data Pose { field: Field = 0, facing: Facing = Facing {} }

// The edge that lies in this direction from the walker.
pub fn Pose.edge_at(self, direction: Side) -> Edge {
  Edge { field: @field, side: @facing.side_at(direction) }
}

// Where one of the field's own sides goes, if the field is drawn in this pose.
pub fn Pose.draws(self, side: Side) -> Edge { Edge { field: @field, side: @facing.shows(side) } }

pub fn Pose.is_home_mirrored(self) -> Bool { @field == 0 and @facing.is_mirrored }

pub type World { pub readonly chart: Chart }
  claim @chart.is_complete()

pub fn World.of(chart: Chart) -> World? {
  claim if chart.is_complete() { result?.chart == chart } else { result is none }

  if chart.is_complete() { World { chart } } else { none }
}

pub fn World.field_count(self) -> FieldCount { @chart.field_count }

pub fn World.passage(self, edge: Edge) -> Passage {
  require edge.field < @field_count()

  // Every edge joins exactly one other, which joins it back.
  claim result.to != edge and result.to.field < @field_count()
  claim @chart.passage(edge) == result
  claim @chart.passage(result.to) == Passage { to: edge, is_twisted: result.is_twisted }

  @chart.passage(edge) else panic("a world has no loose edges")
}

// The next field swings round so that the edge that the walker came in by is behind them.
pub fn World.cross(self, from: Pose, direction: Side) -> Pose {
  require from.field < @field_count()
  spec taken = @passage(from.edge_at(direction))
  claim result.edge_at(direction.opposite()) == taken.to
  claim (result.facing.is_mirrored != from.facing.is_mirrored) == taken.is_twisted

  passage = @passage(from.edge_at(direction))
  is_mirrored = from.facing.is_mirrored != passage.is_twisted
  Pose {
    field: passage.to.field,
    facing: Facing.showing(passage.to.side, direction.opposite(), is_mirrored),
  }
}

pub fn World.walk(self, from: Pose, steps: [Side]) -> Pose {
  require from.field < @field_count()
  claim result.field < @field_count()

  last = steps.last() else return from
  @cross(@walk(from, steps[..steps.size - 1]), last)
}

pub proof fn stepping_back_restores(world: World, from: Pose, direction: Side) {
  require from.field < world.field_count()
  claim world.cross(world.cross(from, direction), direction.opposite()) == from
}

// `back` is `out` in reverse, with each step the other way.
pub proof fn retracing_restores(world: World, from: Pose, out: [Side], back: [Side]) {
  require from.field < world.field_count() and back.size == out.size
  require every i in 0..out.size { back[i] == out[out.size - 1 - i].opposite() }
  claim world.walk(world.walk(from, out), back) == from

  if out.size > 0 {
    retracing_restores(world, world.cross(from, out[0]), out[1..], back[..back.size - 1])
    first_step_first(world, from, out)
    stepping_back_restores(world, from, out[0])
  }
}

proof fn first_step_first(world: World, from: Pose, steps: [Side]) {
  require from.field < world.field_count() and steps.size > 0
  claim world.walk(from, steps) == world.walk(world.cross(from, steps[0]), steps[1..])

  if steps.size > 1 { first_step_first(world, from, steps[..steps.size - 1]) }
}

// The shortest walk from the village to each pose that can be reached, nearest first.
pub fn World.routes(self) -> Map<Pose, List<Side>> {
  claim @are_true(result) and result.has(Pose {})
  claim every pose, _ in result { @is_explored(pose, result) }
  claim every steps: List<Side> { result.has(@walk(Pose {}, steps)) }

  var routes = Map<Pose, List<Side>>(), waiting = Deque<Pose>()
  routes[Pose {}] = []
  waiting.push_back(Pose {})
  while waiting.pop_front() is some(pose) {
    invariant @are_true(routes) and routes.has(Pose {})
    invariant every later in waiting { routes.has(later) }
    invariant every found, _ in routes { waiting.items().has(found) or @is_explored(found, routes) }

    for at, direction in Side.all {
      invariant @are_true(routes) and routes.has(Pose {}) and routes.has(pose)
      invariant every later in waiting { routes.has(later) }
      invariant every found, _ in routes {
        found == pose or waiting.items().has(found) or @is_explored(found, routes)
      }

      invariant every way in Side.all[..at] { routes.has(@cross(pose, way)) }

      next = @cross(pose, direction)
      if routes.has(next) { continue }
      routes[next] = routes[pose] + [direction]
      waiting.push_back(next)
    }
  }

  prove every steps: List<Side> { routes.has(@walk(Pose {}, steps)) } by {
    no_walk_escapes(self, routes, steps)
  }

  routes
}

pub spec fn World.are_true(self, routes: Map<Pose, List<Side>>) -> Bool {
  every pose, route in routes {
    pose.field < @field_count() and @walk(Pose {}, route) == pose
  }
}

pub spec fn World.is_explored(self, pose: Pose, routes: Map<Pose, List<Side>>) -> Bool {
  pose.field < @field_count() and every direction: Side { routes.has(@cross(pose, direction)) }
}

proof fn no_walk_escapes(world: World, routes: Map<Pose, List<Side>>, steps: [Side]) {
  require routes.has(Pose {}) and every pose, _ in routes { world.is_explored(pose, routes) }
  claim routes.has(world.walk(Pose {}, steps))

  if steps.size > 0 { no_walk_escapes(world, routes, steps[..steps.size - 1]) }
}

// Whether every field can be reached from the village.
pub fn World.is_connected(self) -> Bool {
  claim result == @can_be_toured()

  routes = @routes()
  List
    .filled_by(@field_count(), field => field)
    .all(field => routes.any((pose, _) => pose.field == field))
}

pub spec fn World.can_be_toured(self) -> Bool {
  every field in 0..@field_count() {
    any steps: List<Side> { @walk(Pose {}, steps).field == field }
  }
}

// Equal charts may have had their joins drawn in different orders.
pub proof fn equal_worlds_have_the_same_tours(one: World, other: World) {
  require one == other and one.can_be_toured()
  claim other.can_be_toured()

  prove every steps: List<Side> { one.walk(Pose {}, steps) == other.walk(Pose {}, steps) } by {
    equal_worlds_have_the_same_walks(one, other, steps)
  }
}

proof fn equal_worlds_have_the_same_walks(one: World, other: World, steps: [Side]) {
  require one == other
  claim one.walk(Pose {}, steps) == other.walk(Pose {}, steps)

  if steps.size > 0 {
    equal_worlds_have_the_same_walks(one, other, steps[..steps.size - 1])
  }
}
