// Paints the fog, and the light as the day wears on.
import browser
import ./art { field_size }
import ./land { Scene }
import ./vector { Vector }

data Color { red: F64, green: F64, blue: F64 }
Color is vector

// The light at even steps from morning to night.
const lights: List<Color> = [
  Color { red: 255.0, green: 255.0, blue: 255.0 },
  Color { red: 255.0, green: 251.0, blue: 236.0 },
  Color { red: 255.0, green: 238.0, blue: 204.0 },
  Color { red: 250.0, green: 207.0, blue: 170.0 },
  Color { red: 196.0, green: 150.0, blue: 170.0 },
  Color { red: 62.0, green: 72.0, blue: 122.0 },
]

const fog = Color { red: 222.0, green: 229.0, blue: 227.0 }
const bright_fog = Color { red: 250.0, green: 252.0, blue: 250.0 }
const dull_fog = Color { red: 168.0, green: 184.0, blue: 186.0 }
const lantern = Color { red: 255.0, green: 228.0, blue: 170.0 }

const wisp_count = 22

// The pen's origin is at the walker, and `reach` is how many fields show on each side of them.
pub fn paint(pen: CanvasRenderingContext2D, scene: Scene, reach: Vector) {
  // A little haze stays in the distance.
  pen.global_alpha = 1.0 - 0.3 * scene.clearness
  paint_fog(pen, reach, scene.clearness)
  if scene.clearness < 1.0 {
    pen.global_alpha = 1.0 - scene.clearness
    for wisp in 0..wisp_count { paint_wisp(pen, wisp, scene) }
  }

  pen.global_alpha = 1
  paint_light(pen, reach, scene.lateness * (1.0 - 0.45 * scene.clearness))
}

// The fog draws back from the walker as it lifts.
fn paint_fog(pen: CanvasRenderingContext2D, reach: Vector, clearness: F64) {
  bank = pen.create_radial_gradient(0, 0, 0, 0, 0, field_size * (0.85 + 1.8 * clearness))
  for (stop, opacity) in [(0.0, 0.0), (0.42, 0.06), (0.62, 0.42), (0.8, 0.8), (1.0, 0.94)] {
    bank.add_color_stop(stop, fog.css(opacity))
  }

  cover(pen, bank, reach)
}

// Each wisp circles the walker at its own pace. The nearer ones are thin, so as not to hide a sign.
fn paint_wisp(pen: CanvasRenderingContext2D, wisp: Int, scene: Scene) {
  pace = 0.02 + 0.009 * F64(wisp % 5)
  angle = F64(wisp) * 2.4 + scene.seconds * pace
  distance = field_size * (0.52 + 0.075 * F64(wisp % 7))
  density = min(distance / field_size - 0.38, 0.5) * 2.0
  radius = 90.0 + 22.0 * F64(wisp % 4)
  color = if wisp % 3 == 0 and wisp % 7 > 1 { dull_fog } else { bright_fog }

  pen.save()
  pen.translate(distance * angle.cos() * 1.1, distance * angle.sin() * 0.92)
  pen.scale(1.25, 0.5)
  puff = pen.create_radial_gradient(0, 0, 0, 0, 0, radius)
  for (stop, opacity) in [(0.0, 0.5), (0.4, 0.34), (0.75, 0.09), (1.0, 0.0)] {
    puff.add_color_stop(stop, color.css(opacity * density))
  }

  pen.fill_style = puff
  pen.fill_rect(-radius, -radius, 2.0 * radius, 2.0 * radius)
  pen.restore()
}

// The lantern keeps the walker's own field readable, even at night.
fn paint_light(pen: CanvasRenderingContext2D, reach: Vector, lateness: F64) {
  if lateness == 0.0 { return }
  light = light_at(lateness)
  (x, y) = art.lantern_spot
  glow = pen.create_radial_gradient(x, y, 0, x, y, field_size * 0.66)
  glow.add_color_stop(0, light.mixed(lantern, lateness).css(1.0))
  glow.add_color_stop(0.55, light.mixed(lantern, 0.8 * lateness).css(1.0))
  glow.add_color_stop(1, light.css(1.0))
  pen.global_composite_operation = :multiply
  cover(pen, glow, reach)
  pen.global_composite_operation = :source_over
}

fn light_at(lateness: F64) -> Color {
  position = lateness * F64(lights.size - 1)
  earlier = position.floor().to_int_clamped(0, lights.size - 2)
  lights[earlier].mixed(lights[earlier + 1], position - F64(earlier))
}

fn cover(pen: CanvasRenderingContext2D, gradient: CanvasGradient, reach: Vector) {
  corner = reach * field_size
  pen.fill_style = gradient
  pen.fill_rect(-corner.x, -corner.y, 2.0 * corner.x, 2.0 * corner.y)
}

fn Color.mixed(self, other: Color, share: F64) -> Color { self + (other - self) * share }

fn Color.css(self, opacity: F64) -> Text { "rgb({@red} {@green} {@blue} / {opacity})" }
