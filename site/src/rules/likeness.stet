// Decides whether a map shows a world, however its fields have been turned and named.
//
// Turning a field over counts as turning it. An empty field has no front or back, so someone who
// first meets one through a twist has no way to tell, and will fairly draw it the other way round.
import ./chart { Chart, Edge, FieldCount, Join, Passage, edges }
import ./facing { Side, facings }
import ./world { Pose, World }

// A *placing* is a list with a pose for each field of the world. It says which square of the map
// stands for that field, and which way round the field lies there.

// Whether the map is exactly the world, once the world's fields are placed like this.
pub spec fn is_drawn_as(world: World, map: Chart, placing: [Pose]) -> Bool {
  map.field_count == world.field_count()
    and placing.size == world.field_count()
    and (every i in 0..placing.size {
      placing[i].field < map.field_count
        and every j in 0..i { placing[j].field != placing[i].field }
    })
    and every edge: Edge {
      if edge.field < world.field_count() {
        passage = world.passage(edge)
        (here, there) = (placing[edge.field], placing[passage.to.field])
        map.passage(Edge { field: here.field, side: here.facing.shows(edge.side) }) == Passage {
          to: Edge { field: there.field, side: there.facing.shows(passage.to.side) },
          is_twisted: passage.is_twisted != (here.facing.is_mirrored != there.facing.is_mirrored),
        }
      }
    }
}

// Finds a placing under which the map is the world, if there is one.
pub fn find_placing(world: World, map: Chart) -> List<Pose>? {
  claim if result is some(placing) { is_drawn_as(world, map, placing) }
  claim if result is none {
    every placing: List<Pose> { not is_drawn_as(world, map, placing) }
  }

  if map.field_count != world.field_count() { return none }
  complete(world, map, [])
}

// Tries every pose for the next field, and gives up on a placing as soon as it goes wrong.
fn complete(world: World, map: Chart, begun: [Pose]) -> List<Pose>? {
  require map.field_count == world.field_count() and begun.size <= world.field_count()
  claim if result is some(placing) { is_drawn_as(world, map, placing) }
  claim if result is none {
    every placing: List<Pose> {
      not (is_drawn_as(world, map, placing) and placing[..begun.size] == begun)
    }
  }

  if not fits_so_far(world, map, begun) { return none }
  if begun.size == world.field_count() { return begun }
  for field in 0..map.field_count {
    for facing in facings {
      if complete(world, map, begun + [Pose { field, facing }]) is some(placing) { return placing }
    }
  }

  none
}

fn fits_so_far(world: World, map: Chart, begun: [Pose]) -> Bool {
  require begun.size <= world.field_count()

  for i, pose in begun {
    if pose.field >= map.field_count or begun[..i].any(other => other.field == pose.field) {
      return false
    }
  }

  edges(world.field_count()).all(edge => {
    passage = world.passage(edge)
    here = begun.get(edge.field) else return true
    there = begun.get(passage.to.field) else return true
    is_flipped = here.facing.is_mirrored != there.facing.is_mirrored
    map.passage(here.draws(edge.side))
      == Passage { to: there.draws(passage.to.side), is_twisted: passage.is_twisted != is_flipped }
  })
}

// Keeps the first of any finished maps that differ only in how their fields are turned and named.
pub fn different_maps(count: FieldCount, maps: [List<Join>]) -> List<List<Join>> {
  claim every map in result { maps.has(map) }
  claim every map in maps {
    result.has(map) or any kept in result { is_same_map(count, kept, map) }
  }

  claim every later in 0..result.size {
    every earlier in 0..later { not is_same_map(count, result[earlier], result[later]) }
  }

  var found = List<List<Join>>()
  for map in maps {
    if not found.any(kept => is_same_map(count, kept, map)) { found.push(map) }
  }

  found
}

fn is_same_map(count: FieldCount, one: [Join], other: [Join]) -> Bool {
  claim result
    == (World.of(Chart.of(count, one)) is some(world)
      and any placing: List<Pose> { is_drawn_as(world, Chart.of(count, other), placing) })

  World.of(Chart.of(count, one)) is some(world)
    and find_placing(world, Chart.of(count, other)) is not none
}

// Where a walker is on the map.
pub fn placed(pose: Pose, placing: [Pose]) -> Pose {
  require pose.field < placing.size

  square = placing[pose.field]
  Pose { field: square.field, facing: pose.facing.since(square.facing) }
}

// Nobody is led astray by a map that was accepted. Any walk that's traced on it ends in the same
// place as the real one, facing the same way.
pub proof fn an_accepted_map_foretells_every_walk(
  world: World,
  map: World,
  placing: [Pose],
  from: Pose,
  steps: [Side],
) {
  require is_drawn_as(world, map.chart, placing) and from.field < world.field_count()
  claim map.walk(placed(from, placing), steps) == placed(world.walk(from, steps), placing)

  if steps.last() is some(last) {
    earlier = steps[..steps.size - 1]
    an_accepted_map_foretells_every_walk(world, map, placing, from, earlier)
    foretells_a_step(world, map, placing, world.walk(from, earlier), last)
  }
}

proof fn foretells_a_step(world: World, map: World, placing: [Pose], from: Pose, direction: Side) {
  require is_drawn_as(world, map.chart, placing) and from.field < world.field_count()
  claim map.cross(placed(from, placing), direction) == placed(world.cross(from, direction), placing)

  to = world.cross(from, direction)
  behind = direction.opposite()
  facing.sides_of_a_drawing(from.facing, placing[from.field].facing, direction)
  facing.sides_of_a_drawing(to.facing, placing[to.field].facing, behind)
  on_map = map.cross(placed(from, placing), direction)
  facing.one_side_settles_a_facing(on_map.facing, placed(to, placing).facing, behind)
}
