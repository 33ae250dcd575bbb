// Paints the fields around the walker, each the way that it lies for them.
import browser
import math { tau }
import ../rules/facing { Facing, Side, upright }
import ../rules/outing { Outing }
import ../rules/world { Pose }
import ./art { field_size }
import ./brush { paint_at, paint_shapes, turn }
import ./ground
import ./sight { Glimpse, Wedge }
import ./vector { Vector }

pub data Scene {
  outing: Outing,
  // Where the walker is, in fields from the middle of their own.
  eye: Vector,
  // This goes from 0 in fog to 1 once it has lifted.
  clearness: F64,
  // This goes from 0 in the morning to 1 at night.
  lateness: F64,
  seconds: F64,
}

// The pen's origin is at the walker, and `reach` is how many fields show on each side of them.
pub fn paint(pen: CanvasRenderingContext2D, grass: CanvasPattern, scene: Scene, reach: Vector) {
  // In fog, no frame has anything that's only for once it has lifted.
  claim if scene.clearness == 0.0 { paint_secrets never called and paint_seams never called }

  pen.save()
  pen.translate(-scene.eye.x * field_size, -scene.eye.y * field_size)
  paint_ground(pen, grass, reach)
  margin = Vector { x: 0.5, y: 0.5 }
  glimpses = sight.look_around(scene.outing.world, scene.outing.pose, scene.eye, reach + margin)
  for glimpse in glimpses { paint_glimpse(pen, scene, glimpse) }
  if scene.clearness > 0.0 {
    for glimpse in glimpses {
      if glimpses.count(other => other.middle == glimpse.middle) > 1 {
        paint_seams(pen, scene, glimpse)
      }
    }
  }

  pen.restore()
  paint_walker(pen, scene)
}

fn paint_ground(pen: CanvasRenderingContext2D, grass: CanvasPattern, reach: Vector) {
  size = (reach + Vector { x: 1.0, y: 1.0 }) * (field_size * ground.sharpness)
  pen.save()
  pen.translate(field_size / 2.0, field_size / 2.0)
  pen.scale(1.0 / ground.sharpness, 1.0 / ground.sharpness)
  pen.image_smoothing_quality = :medium
  pen.fill_style = grass
  pen.fill_rect(-size.x, -size.y, 2.0 * size.x, 2.0 * size.y)
  pen.restore()
}

fn paint_glimpse(pen: CanvasRenderingContext2D, scene: Scene, glimpse: Glimpse) {
  // In fog, nothing at all is painted for a meadow with no sign, so it's just the common ground.
  spec is_unsigned = every sign in scene.outing.signs { sign.field != glimpse.pose.field }
  claim if scene.clearness == 0.0 and is_unsigned { paint_shapes never called }

  // In fog, nothing shows in the next field until the walker is on their way there.
  distance = (glimpse.middle - scene.eye).length()
  opacity = max(scene.clearness, ((0.85 - distance) / 0.3).clamp(0.0, 1.0))
  if opacity == 0.0 { return }

  pen.save()
  pen.global_alpha = opacity
  if not glimpse.wedges.is_empty() { clip_to(pen, scene.eye, glimpse.wedges) }
  pen.translate(glimpse.middle.x * field_size, glimpse.middle.y * field_size)
  paint_footprints(pen, scene, glimpse.pose)
  if glimpse.pose.field == 0 { paint_village(pen, glimpse.pose.facing, scene.seconds) }
  if scene.outing.sign_at(glimpse.pose) is some(sign) {
    paint_at(pen, sign.facing, art.sign_spot, art.sign(sign.field))
  }

  if scene.clearness > 0.0 { paint_secrets(pen, scene, glimpse) }

  pen.restore()
}

fn paint_footprints(pen: CanvasRenderingContext2D, scene: Scene, pose: Pose) {
  // A trail is never laid along a lane that hasn't been walked.
  claim before paint_at(_, trail, _, _) {
    outing.is_walked(scene.outing.world, scene.outing.notebook, pose.edge_at(trail.top))
  }

  // Left and right feet go by the sign, so that they say no more about a twist than it does.
  is_mirrored = (scene.outing.sign_at(pose)?.facing else pose.facing).is_mirrored
  for direction in Side.all {
    if scene.outing.shows_footprints(pose, direction, scene.clearness == 0.0) {
      paint_at(pen, Facing { top: direction, is_mirrored }, (0.0, 0.0), art.footprints)
    }
  }
}

// Paints what only shows once the fog has lifted: what's kept in each meadow, and the walker
// themselves, seen from afar.
fn paint_secrets(pen: CanvasRenderingContext2D, scene: Scene, glimpse: Glimpse) {
  (here, there) = (scene.outing.pose, glimpse.pose)
  pen.global_alpha = scene.clearness
  if there.field > 0 {
    // They're laid out from the sign, so that they never stand in its way.
    facing = scene.outing.sign_at(there)?.facing else there.facing
    paint_at(pen, facing, (0.0, 0.0), art.meadows[there.field - 1])
  }

  if there.field == here.field and not glimpse.wedges.is_empty() {
    spot = scene.eye * field_size
    paint_at(pen, there.facing.since(here.facing), (spot.x, spot.y), art.walker)
  }
}

// A streak of mist trails behind a corner wherever the views on its two sides don't match.
fn paint_seams(pen: CanvasRenderingContext2D, scene: Scene, glimpse: Glimpse) {
  corner = (glimpse.middle - Vector { x: 0.5, y: 0.5 }) * field_size
  pen.save()
  pen.begin_path()
  pen.rect(corner.x, corner.y, field_size, field_size)
  pen.clip()
  pen.begin_path()
  for ray in glimpse.seams() {
    pen.move_to(scene.eye.x * field_size, scene.eye.y * field_size)
    line_along(pen, scene.eye, ray)
  }

  pen.stroke_style = "rgb(240 245 242 / {0.2 * scene.clearness})"
  for width in [30, 18, 9, 4] {
    pen.line_width = width
    pen.stroke()
  }

  pen.restore()
}

fn line_along(pen: CanvasRenderingContext2D, eye: Vector, ray: Vector) {
  far = 20.0
  end = (eye + ray * (far / ray.length())) * field_size
  pen.line_to(end.x, end.y)
}

fn clip_to(pen: CanvasRenderingContext2D, eye: Vector, wedges: [Wedge]) {
  pen.begin_path()
  for wedge in wedges {
    pen.move_to(eye.x * field_size, eye.y * field_size)
    for ray in [wedge.first, wedge.first + wedge.last, wedge.last] { line_along(pen, eye, ray) }
  }

  pen.clip()
}

fn paint_village(pen: CanvasRenderingContext2D, facing: Facing, seconds: F64) {
  pen.save()
  turn(pen, facing)
  paint_shapes(pen, art.village)
  pen.translate(art.mill_hub.0, art.mill_hub.1)
  pen.rotate(0.5 + seconds * 0.6)
  for _ in 0..4 {
    paint_shapes(pen, art.sail)
    pen.rotate(tau / 4.0)
  }

  pen.restore()
}

fn paint_walker(pen: CanvasRenderingContext2D, scene: Scene) {
  bounce = ((scene.eye.x + scene.eye.y) * tau * 3.0).sin().abs()
  paint_at(pen, upright, (0.0, -5.0 * bounce), art.walker)
}
