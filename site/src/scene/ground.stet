// Paints the grass, lanes and hedges, which are the same in every field. Only an eighth of a field
// is designed, and the rest is its reflections, so the ground gives away no turn or twist.
import browser
import math { tau }
import random
import ./art { field_size }

// How many pixels the picture has for each of the field's units.
pub const sharpness = 2.5

const half = field_size / 2.0

data Dot { x: F64, y: F64, radius: F64 }

pub fn picture() -> OffscreenCanvas {
  canvas = OffscreenCanvas(field_size * sharpness, field_size * sharpness)
  pen = canvas.get_context("2d") else return canvas
  pen.scale(sharpness, sharpness)
  pen.translate(half, half)
  paint_grass(pen)
  paint_lanes(pen)
  paint_hedges(pen)
  canvas
}

fn paint_grass(pen: OffscreenCanvasRenderingContext2D) {
  for ring in 0..9 {
    reach = half - 22.0 * F64(ring)
    pen.fill_style = if ring % 2 == 0 { "#8db06a" } else { "#93b670" }
    pen.fill_rect(-reach, -reach, 2.0 * reach, 2.0 * reach)
  }

  dab(pen, "#7ba05c", scatter(1, 46, 1.7))
  dab(pen, "#a9c784", scatter(2, 30, 1.9))
  dab(pen, "#f8f5e4", scatter(3, 9, 1.9))
  dab(pen, "#f0d264", scatter(4, 6, 1.9))
}

fn paint_lanes(pen: OffscreenCanvasRenderingContext2D) {
  for (color, margin) in [("#a9ab72", 4.0), ("#dcc9a0", 0.0)] {
    dab(pen, color, [Dot { x: 0.0, y: 0.0, radius: 40.0 + margin }])
    width = 17.0 + margin
    pen.fill_rect(-half, -width, field_size, 2.0 * width)
    pen.fill_rect(-width, -half, 2.0 * width, field_size)
  }

  pebbles =
    List.filled_by(13, i => Dot { x: 20.0 + 14.0 * F64(i), y: F64(i * 7 % 13), radius: 1.4 })
  dab(pen, "#c2ad82", pebbles)
}

fn paint_hedges(pen: OffscreenCanvasRenderingContext2D) {
  bushes =
    List.filled_by(10, i => Dot { x: half, y: 42.0 + 15.0 * F64(i), radius: 13.0 + F64(i * 5 % 4) })
  oak = [
    Dot { x: half, y: half, radius: 22.0 },
    Dot { x: half, y: half - 20.0, radius: 22.0 },
    Dot { x: half - 16.0, y: half - 16.0, radius: 19.0 },
  ]
  paint_leaves(pen, bushes, ["#2f5537", "#3f6b42", "#4f7d4b"])
  paint_leaves(pen, oak, ["#26472f", "#335c3a", "#437044"])

  // These are the gateposts.
  dab(pen, "#6d6a5f", [Dot { x: half, y: 25.0, radius: 8.0 }])
  dab(pen, "#c9c5b4", [Dot { x: half, y: 25.0, radius: 6.0 }])
}

fn paint_leaves(pen: OffscreenCanvasRenderingContext2D, plants: [Dot], shades: [Str]) {
  dab(pen, "#22381f30", plants.map(dot => Dot { ..dot, radius: dot.radius + 5.0 }))
  for layer, color in shades {
    shrink = 1.0 - 0.27 * F64(layer)
    dab(pen, color, plants.map(dot => Dot { ..dot, radius: dot.radius * shrink }))
  }
}

fn scatter(seed: Int, count: Size, radius: F64) -> List<Dot> {
  var rng = random.new(seed)
  List.filled_by(count, _ => Dot { x: rng.float() * half, y: rng.float() * half, radius })
}

// Paints each dot with its seven reflections.
fn dab(pen: OffscreenCanvasRenderingContext2D, color: Str, dots: [Dot]) {
  pen.fill_style = color
  pen.begin_path()
  for dot in dots {
    for (x, y) in [(dot.x, dot.y), (dot.y, dot.x)] {
      for (across, down) in [(x, y), (-x, y), (x, -y), (-x, -y)] {
        pen.move_to(across + dot.radius, down)
        pen.arc(across, down, dot.radius, 0, tau)
      }
    }
  }

  pen.fill()
}
