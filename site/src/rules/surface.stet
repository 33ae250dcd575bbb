// Works out which surface a world is, from nothing but its joins.
//
// A closed surface is settled by two facts: whether it has two sides, and its Euler number, which
// is corners minus edges plus faces.
import ./chart { Edge, Field, FieldCount, Join, edges }
import ./facing { Facing, Side }
import ./groups { leaders }
import ./proofs/counting
import ./world { Pose, World }

part proofs/corners
part proofs/fans
part proofs/naming
part proofs/sides

// Every surface that four squares can make. Each is a sphere with some handles and cross-caps.
pub table Surface   | title: Str                            | handles: Int | cross_caps: Int {
  sphere            | "a sphere"                            | 0            | 0
  doughnut          | "a doughnut"                          | 1            | 0
  double_doughnut   | "a double doughnut"                   | 2            | 0
  projective_plane  | "a projective plane"                  | 0            | 1
  klein_bottle      | "a Klein bottle"                      | 0            | 2
  dyck              | "Dyck's surface"                      | 1            | 1
  handled_bottle    | "a Klein bottle with a handle"        | 1            | 2
  two_handled_plane | "a projective plane with two handles" | 2            | 1
}

pub fn Surface.euler_number(self) -> Int { 2 - 2 * @handles - @cross_caps }

pub fn Surface.is_two_sided(self) -> Bool { @cross_caps == 0 }

// The two facts never leave a choice of names.
claim every a: Surface {
  every b: Surface {
    a == b or a.euler_number() != b.euler_number() or a.is_two_sided() != b.is_two_sided()
  }
}

// The world has to be connected, since one that's in pieces isn't a single surface.
pub fn surface_of(world: World) -> Surface {
  proved require world.can_be_toured()
  claim never panics
  claim result.euler_number() == euler_number(world)
    and result.is_two_sided() == is_two_sided(world)

  proof the_count_is_one_of_a_few(world)
  (euler, two_sided) = (euler_number(world), is_two_sided(world))
  Surface.all.first_where(it => it.euler_number() == euler and it.is_two_sided() == two_sided)
    else panic("every connected world is one of the surfaces")
}

pub fn euler_number(world: World) -> Int {
  claim never panics

  // Each field has four edges, and each join takes two.
  claim result == post_count(world) - 2 * world.field_count() + world.field_count()

  proof two_joins_a_field(world)
  post_count(world) - world.chart.joins().size + world.field_count()
}

// Several corners of fields meet at each *post*. This gives the post of each corner, counting from
// 0. A corner has the number of the edge that ends at it, going clockwise.
pub fn posts(world: World) -> List<Int> {
  claim never panics
  claim are_the_posts(world, result)

  // No number is skipped.
  claim every post in result {
    post >= 0 and every lower in 0..post { result.has(lower) }
  }

  pairs = world.chart.joins().flat_map(touching_corners)
  prove every labels: List<Int> {
    if labels.size == world.field_count() * 4 {
      stay_put(world, labels) == groups.keeps_together(labels, pairs)
    }
  } by {
    walking_finds_the_touching_corners(world, pairs, labels)
  }

  prove every join in world.chart.joins() {
    counting.are_below(world.field_count() * 4, touching_corners(join))
  }

  found = leaders(world.field_count() * 4, pairs)
  distinct = Set.of(found).keys()
  numbered = found.map(leader => distinct.find(leader) else panic("every leader is in the set"))
  prove every post in 0..distinct.size { numbered.has(post) }
  numbered
}

pub fn post_count(world: World) -> Int {
  claim never panics
  claim every post: Int { posts(world).has(post) == (0 <= post < result) }

  numbered = posts(world)
  proof a_range_has_its_size(numbered, (numbered.max() else -1) + 1)
  Set.of(numbered).size
}

// Two corners have the same number if walking shows that they touch, and only if they have to.
pub spec fn are_the_posts(world: World, numbered: [Int]) -> Bool {
  stay_put(world, numbered) and every labels: List<Int> {
    if stay_put(world, labels) {
      every i in 0..numbered.size {
        every j in 0..numbered.size { numbered[i] != numbered[j] or labels[i] == labels[j] }
      }
    }
  }
}

// Whether these labels for the corners agree with walking. The post that's ahead and to your right
// as you go through a hedge is behind and to your right once you're through.
pub spec fn stay_put(world: World, labels: [Int]) -> Bool {
  labels.size == world.field_count() * 4 and every pose: Pose {
    every ahead: Side {
      if pose.field < world.field_count() {
        labels[corner_between(pose, ahead, ahead.clockwise())]
          == labels[corner_between(world.cross(pose, ahead), ahead.opposite(), ahead.clockwise())]
      }
    }
  }
}

pub spec fn corner_between(pose: Pose, one: Side, other: Side) -> Int {
  (first, second) = (pose.edge_at(one), pose.edge_at(other))
  if first.side.clockwise() == second.side { first.number() } else { second.number() }
}

// Two squares that lie side by side run opposite ways along the edge between them, so the start of
// one edge touches the end of the other. A twist swaps that.
fn touching_corners(join: Join) -> List<(Int, Int)> {
  (from, to) = (join.from, join.to)
  if join.is_twisted {
    [(start_of(from), start_of(to)), (from.number(), to.number())]
  } else {
    [(start_of(from), to.number()), (from.number(), start_of(to))]
  }
}

fn start_of(edge: Edge) -> Int { Edge { ..edge, side: edge.side.anticlockwise() }.number() }

// Think of each field as a sheet with a front and a back. The world has two sides if the village's
// front isn't connected to its back.
pub fn is_two_sided(world: World) -> Bool {
  claim never panics

  sheets = face_leaders(world)
  sheets[face(0, false)] != sheets[face(0, true)]
}

fn face(field: Field, is_back: Bool) -> Int {
  field * 2 + (if is_back { 1 } else { 0 })
}

fn face_leaders(world: World) -> List<Int> {
  claim result.size == world.field_count() * 2
  claim every edge: Edge {
    if edge.field < world.field_count() {
      passage = world.passage(edge)
      result[face(edge.field, false)] == result[face(passage.to.field, passage.is_twisted)]
        and result[face(edge.field, true)] == result[face(passage.to.field, not passage.is_twisted)]
    }
  }

  claim are_the_sheets(world, result)

  all = edges(world.field_count())
  fronts = all.map(edge => faces_across(world, edge, false))
  backs = all.map(edge => faces_across(world, edge, true))
  leaders(world.field_count() * 2, fronts + backs)
}

// No faces are connected needlessly.
spec fn are_the_sheets(world: World, sheets: [Int]) -> Bool {
  agree_across_joins(world, sheets) and every labels: List<Int> {
    if agree_across_joins(world, labels) {
      every i in 0..sheets.size {
        0 <= sheets[i] < sheets.size and labels[sheets[i]] == labels[i]
      }
    }
  }
}

spec fn agree_across_joins(world: World, labels: [Int]) -> Bool {
  labels.size == world.field_count() * 2 and every edge: Edge {
    every is_back: Bool {
      if edge.field < world.field_count() {
        (here, there) = faces_across(world, edge, is_back)
        labels[here] == labels[there]
      }
    }
  }
}

fn faces_across(world: World, edge: Edge, is_back: Bool) -> (Int, Int) {
  passage = world.passage(edge)
  (face(edge.field, is_back), face(passage.to.field, is_back != passage.is_twisted))
}

// If the page calls a world two-sided, no walk can bring anyone home mirrored.
pub proof fn two_sides_never_mirror(world: World, steps: [Side]) {
  require is_two_sided(world)
  claim not world.walk(Pose {}, steps).is_home_mirrored()

  stays_on_one_side(world, steps)
}

proof fn stays_on_one_side(world: World, steps: [Side]) {
  spec end = world.walk(Pose {}, steps)
  claim face_leaders(world)[face(end.field, end.facing.is_mirrored)] == face_leaders(world)[0]

  if steps.size > 0 { stays_on_one_side(world, steps[..steps.size - 1]) }
}

// A shortest walk that brings you home mirrored, if there is one.
pub fn mirroring_walk(world: World) -> List<Side>? {
  claim (result is none) == is_two_sided(world)
  claim if result is some(steps) { world.walk(Pose {}, steps).is_home_mirrored() }

  routes = world.routes()
  for pose, route in routes {
    if pose.is_home_mirrored() {
      proof stays_on_one_side(world, route)
      return route
    }
  }

  proof unmirrored_worlds_have_two_sides(world, routes)
  none
}
