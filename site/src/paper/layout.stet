// Where things go on the paper map. Its squares are laid out in a grid, and the thread of each join
// runs along the alleys between them, so that it never crosses a square.
import ../rules/chart { Edge, Field, FieldCount, Join, edges }
import ../scene/vector { Vector, toward }

pub const square = 100.0
const alley = 66.0
const margin = 54.0
const pitch = square + alley

// How near to an edge's middle a thread has to be dropped.
const snap_distance = 26.0

pub fn size(field_count: FieldCount) -> Vector {
  middle(min(field_count - 1, 1) + (if field_count > 2 { 2 } else { 0 }))
    + Vector { x: square / 2.0 + margin, y: square / 2.0 + margin }
}

pub fn middle(field: Field) -> Vector {
  first = margin + square / 2.0
  Vector { x: first + pitch * F64(field % 2), y: first + pitch * F64(field / 2) }
}

pub fn gate(edge: Edge) -> Vector { middle(edge.field) + toward(edge.side) * (square / 2.0) }

// The corner at the clockwise end of an edge.
pub fn corner(edge: Edge) -> Vector { gate(edge) + toward(edge.side.clockwise()) * (square / 2.0) }

pub fn edge_near(field_count: FieldCount, point: Vector) -> Edge? {
  edges(field_count).first_where(edge => (gate(edge) - point).length() < snap_distance)
}

// The points that a thread turns at. Each `number` has its own track in the alleys.
pub fn route(join: Join, number: Int) -> List<Vector> {
  (from, to) = (gate(join.from), gate(join.to))
  if (to - from).length() == alley { return [from, to] }

  track = 4.0 * F64(number * 3 % 8) - 14.0
  (start, end) = (in_alley(join.from, track), in_alley(join.to, track))
  turns: List<Vector> = match (is_across(join.from), is_across(join.to)) {
    (true, false) => [Vector { x: end.x, y: start.y }]
    (false, true) => [Vector { x: start.x, y: end.y }]
    (true, true) if start.y != end.y => {
      x = alley_between(start.x, end.x) + track
      [Vector { x, y: start.y }, Vector { x, y: end.y }]
    }
    (false, false) if start.x != end.x => {
      y = alley_between(start.y, end.y) + track
      [Vector { x: start.x, y }, Vector { x: end.x, y }]
    }
    else => []
  }

  [from, start] + turns + [end, to]
}

fn is_across(edge: Edge) -> Bool { edge.side is :top | :bottom }

fn in_alley(edge: Edge, track: F64) -> Vector {
  shift = if is_across(edge) { Vector { y: track } } else { Vector { x: track } }
  gate(edge) + toward(edge.side) * (alley / 2.0) + shift
}

// Two squares in the same row or column are passed on the outside, which keeps the middle clear.
fn alley_between(a: F64, b: F64) -> F64 {
  if a != b { return (a + b) / 2.0 }
  if a == middle(0).x { a - pitch / 2.0 } else { a + pitch / 2.0 }
}

// An SVG path through the points, with its corners rounded off.
pub fn rounded(points: [Vector]) -> Text {
  var path = "M{coordinates(points[0])}"
  for i in 1..points.size - 1 {
    before = ease(points[i], points[i - 1], i == 1)
    after = ease(points[i], points[i + 1], i == points.size - 2)
    path += "L{coordinates(before)}Q{coordinates(points[i])} {coordinates(after)}"
  }

  path + "L{coordinates(points[points.size - 1])}"
}

// Where the curve round a corner meets the straight that leads to `next`.
fn ease(corner: Vector, next: Vector, is_end: Bool) -> Vector {
  length = (next - corner).length()
  corner + (next - corner) * (min(30.0, if is_end { length } else { length / 2.0 }) / length)
}

pub fn coordinates(point: Vector) -> Text { "{point.x.to_fixed(1)} {point.y.to_fixed(1)}" }
