import ./chart { Chart, FieldCount }
import ./villages { Village, laid_out, uncharted }

test "the textbook squares get their textbook names" {
  expect surface_of(laid_out(1, "0t-0r 0b-0l")) == :sphere
  expect surface_of(laid_out(1, "0t-0b 0r-0l")) == :doughnut
  expect surface_of(laid_out(1, "0t-0b 0r~0l")) == :klein_bottle
  expect surface_of(laid_out(1, "0t~0b 0r~0l")) == :projective_plane
  expect surface_of(laid_out(1, "0t~0r 0b~0l")) == :klein_bottle
}

test "twists that a field's turning over would remove don't make a world one-sided" {
  expect surface_of(laid_out(2, "0r~1l 0l~1r 0t-0b 1t-1b")) == :doughnut
}

test "a pillow's corners meet in pairs" {
  expect posts(Village.hitherby.world()) == [0, 1, 2, 3, 3, 2, 1, 0]
}

test "the villages show a range of surfaces" {
  expect Village.all.map(village => surface_of(village.world())) == [
    :sphere, :klein_bottle, :doughnut, :projective_plane, :double_doughnut, :dyck, :handled_bottle,
  ]
}

// Every way of joining up the edges that are still loose.
fn completions(chart: Chart) -> List<World> {
  loose = edges(chart.field_count).filter(edge => chart.passage(edge) is none)
  from = loose.first() else return [World.of(chart) else panic("it's complete")]
  loose[1..].flat_map(to => [false, true].flat_map(is_twisted => {
    completions(Chart.of(chart.field_count, chart.joins() + [Join { from, to, is_twisted }]))
  }))
}

test "the twelve ways to join up one square give the well-known tally" {
  names = completions(Chart(1)).map(surface_of)
  tally = [Surface.sphere, :doughnut, :projective_plane, :klein_bottle].map(surface => {
    names.count(name => name == surface)
  })

  expect tally == [2, 1, 5, 4]
}

// Counts the posts by walking round each one, which shares nothing with `posts`.
fn posts_by_walking(world: World) -> Int {
  var seen = Set<(Field, Int)>(), count = 0
  for edge in edges(world.field_count()) {
    var pose = Pose { field: edge.field }, direction = edge.side
    if seen.has(corner_ahead(pose, direction)) { continue }
    count += 1
    while not seen.has(corner_ahead(pose, direction)) {
      seen.add(corner_ahead(pose, direction))
      pose = world.cross(pose, direction)
      direction = direction.clockwise()
    }
  }

  count
}

// The corner that's ahead and to the right, named by a bit for each of the sides that touch it.
fn corner_ahead(pose: Pose, direction: Side) -> (Field, Int) {
  sides = [direction, direction.clockwise()].map(x => pose.facing.side_at(x))
  (pose.field, sides.sum(side => 1 << Int(side)))
}

fn expect_agreement(world: World) {
  surface = surface_of(world)
  expect surface.euler_number() == posts_by_walking(world) - world.field_count()
  expect surface.is_two_sided() == (mirroring_walk(world) is none)
  if mirroring_walk(world) is some(steps) { expect world.walk(Pose {}, steps).is_home_mirrored() }
}

test "every world of two fields has the name that walking in it would give" {
  worlds = completions(Chart(2))
  expect worlds.size == 105 * 16
  for world in worlds.filter(world => world.is_connected()) { expect_agreement(world) }
}

test "so do larger worlds" (field_count: FieldCount, seed: Int) {
  expect_agreement(uncharted(field_count, seed))
}
