// Builds a model of a surface out of small patches. It has a doughnut for each handle, stuck to
// Boy's surface for one cross-cap, or to a Klein bottle for two.
import math { pi, tau }
import ../rules/surface { Surface }
import ../scene/vector { Vector }

pub data Point { x: F64 = 0.0, y: F64 = 0.0, z: F64 = 0.0 }
pub Point is vector

pub fn Point.length(self) -> F64 { (@x * @x + @y * @y + @z * @z).sqrt() }

// Patches are grouped into plots, like fields, and `crop` tells neighbouring plots apart.
pub data Patch { corners: [Point; 4], crop: Int }

pub type Part = ball | ring | boy | bottle

pub fn parts_of(surface: Surface) -> List<Part> {
  rings = List.filled(surface.handles, Part.ring)
  match surface.cross_caps {
    0 => if rings.is_empty() { [:ball] } else { rings }
    1 => rings + [Part.boy]
    else => rings + [Part.bottle]
  }
}

// The model fits inside a ball of radius 1, with y pointing up.
pub fn model_of(surface: Surface) -> List<Patch> {
  parts = parts_of(surface)
  var patches = List<Patch>()
  for i, part in parts { patches.append(patchwork(part, spot_for(i, parts))) }

  radius = patches.flat_map(patch => patch.corners.map(corner => corner.length())).max() else 1.0
  for edit patch in patches {
    for edit corner in patch.corners { corner = corner / radius }
  }

  patches
}

// The parts stand in a row, close enough to merge with their neighbours but not to fill a hole.
fn spot_for(index: Int, parts: [Part]) -> Point {
  spacing = if parts.has(:bottle) { 1.3 } else { 1.6 }
  Point { x: spacing * (F64(index) - F64(parts.size - 1) / 2.0) }
}

const rows = 60
const columns = 32

fn patchwork(part: Part, spot: Point) -> List<Patch> {
  List.filled_by(rows * columns, i => {
    (row, column) = (i / columns, i % columns)
    corners = [
      grid_point(part, row, column) + spot,
      grid_point(part, row + 1, column) + spot,
      grid_point(part, row + 1, column + 1) + spot,
      grid_point(part, row, column + 1) + spot,
    ]

    Patch { corners, crop: row / 6 * 2 + column / 4 }
  })
}

fn grid_point(part: Part, row: Int, column: Int) -> Point {
  (u, v) = (F64(row) / F64(rows), F64(column) / F64(columns))
  match part {
    :ball => on_ball(u * tau, v * pi)
    :ring => on_ring(u * tau, v * tau)
    :boy => on_boy(u * tau, v)
    :bottle => on_bottle(u * tau, v * tau)
  }
}

fn on_ball(u: F64, v: F64) -> Point {
  Point { x: v.sin() * u.cos(), y: v.cos(), z: v.sin() * u.sin() }
}

fn on_ring(u: F64, v: F64) -> Point {
  reach = 0.7 + 0.3 * v.cos()
  Point { x: reach * u.cos(), y: reach * u.sin(), z: 0.3 * v.sin() }
}

// This is Bryant and Kusner's formula, which maps a disc of complex numbers onto the surface.
fn on_boy(angle: F64, radius: F64) -> Point {
  w = List.filled_by(7, n => {
    Vector { x: (F64(n) * angle).cos(), y: (F64(n) * angle).sin() } * radius.pow(F64(n))
  })

  divisor = w[6] + w[3] * F64(5).sqrt() - w[0]
  g = Point {
    x: -1.5 * complex_ratio(w[1] - w[5], divisor).y,
    y: -1.5 * complex_ratio(w[1] + w[5], divisor).x,
    z: complex_ratio(w[0] + w[6], divisor).y - 0.5,
  }

  g * (0.75 / g.length().pow(2.0)) + Point { z: 0.45 }
}

fn complex_ratio(a: Vector, b: Vector) -> Vector {
  Vector { x: a.x * b.x + a.y * b.y, y: a.y * b.x - a.x * b.y } / b.length().pow(2.0)
}

// The first half of `u` is the bottle's body, and the second is the neck that bends back into it.
fn on_bottle(u: F64, v: F64) -> Point {
  radius = 4.0 - 2.0 * u.cos()
  spine = Point { x: 6.0 * u.cos() * (1.0 + u.sin()), y: 16.0 * u.sin() }
  outward = if u < pi { Point { x: u.cos(), y: u.sin() } } else { Point { x: -1.0 } }
  point = spine + outward * (radius * v.cos()) + Point { z: radius * v.sin() }
  Point { x: point.x + 1.0, y: 2.0 - point.y, z: point.z } / 15.0
}
