// A model of a surface, which rocks to a stop when it appears, and can be turned by dragging or
// with the arrow keys.
import browser
import ../keys
import ../motion
import ../painting
import ../rules/surface { Surface }
import ../scene/vector { Vector, toward }
import ./mesh { Patch, Point }

// Each crop's hue, saturation and lightness.
const crops = [(96, 34, 56), (46, 66, 66), (128, 26, 45), (74, 42, 64), (22, 52, 58)]

const sun = Point { x: -0.42, y: 0.57, z: 0.7 }

pub view Model(surface: Surface, ...canvas) {
  // These are the angles that the player has added, across and down.
  var turn = Vector {}
  var is_dragging = false

  live easel = painting.easel()

  fn angles_after(seconds: F64) -> Vector {
    sway = if motion.is_reduced() { 0.0 } else { rocking(seconds) }
    @turn + Vector { x: 0.3 + sway, y: 0.4 }
  }

  fn animate(canvas: HTMLCanvasElement) {
    await @easel.keep_painted(
      canvas,
      angles_after(0.0),
      (_, frame) => angles_after(frame.since_start),
      _ => some(mesh.model_of(surface)),
      (pen, patches, angles, size) => paint(pen, patches, angles, size),
    )
  }

  <canvas
    role="img"
    title="Drag to turn it"
    aria-label="A model of {surface.title}"
    tabindex="0"
    on.mount={await animate(element)}
    on.keydown={if keys.take_arrow(event) is some(way) { @turn += toward(way) * 0.25 }}
    on.mousedown={event.prevent_default()}
    on.pointerdown={@is_dragging = event.button == 0}
    on.pointermove={if @is_dragging { @turn += Vector { x: event.dx, y: event.dy } * 0.015 }}
    on.pointerup={@is_dragging = false}
    on.pointercancel={@is_dragging = false}
    ...
  ></canvas>
}

// A model has thousands of patches, so it comes to rest and leaves the time for the fields.
fn rocking(seconds: F64) -> F64 { 1.2 * (0.9 * seconds).sin() * max(1.0 - seconds / 10.5, 0.0) }

// The far patches are painted first, so that the near ones cover them.
fn paint(pen: CanvasRenderingContext2D, patches: [Patch], angles: Vector, size: Vector) {
  var turned = copy patches
  rotate(edit turned, angles)
  turned.sort_by(patch => patch.corners[0].z + patch.corners[2].z)

  radius = 0.49 * min(size.x, size.y)
  pen.reset()
  pen.set_transform(radius, 0, 0, -radius, size.x / 2.0, size.y / 2.0)
  pen.line_width = 0.006
  pen.line_join = :round
  for patch in turned { paint_patch(pen, patch) }
}

fn rotate(edit patches: [Patch], angles: Vector) {
  (cos_x, sin_x, cos_y, sin_y) = (angles.x.cos(), angles.x.sin(), angles.y.cos(), angles.y.sin())
  for edit patch in patches {
    for edit corner in patch.corners {
      (x, depth) = (corner.x * cos_x + corner.z * sin_x, corner.z * cos_x - corner.x * sin_x)
      corner = Point { x, y: corner.y * cos_y - depth * sin_y, z: depth * cos_y + corner.y * sin_y }
    }
  }
}

fn paint_patch(pen: CanvasRenderingContext2D, patch: Patch) {
  (hue, saturation, lightness) = crops[patch.crop % crops.size]
  color = "hsl({hue} {saturation}% {(F64(lightness) * brightness(patch)).round()}%)"
  pen.fill_style = color
  pen.begin_path()
  for corner in patch.corners { pen.line_to(corner.x, corner.y) }
  pen.close_path()
  pen.fill()

  // An outline hides the hairline cracks between patches.
  pen.stroke_style = color
  pen.stroke()
}

// A one-sided surface has no outside, so it's whichever face is toward the viewer that is lit.
fn brightness(patch: Patch) -> F64 {
  (a, b) = (patch.corners[2] - patch.corners[0], patch.corners[3] - patch.corners[1])
  normal = Point { x: a.y * b.z - a.z * b.y, y: a.z * b.x - a.x * b.z, z: a.x * b.y - a.y * b.x }
  sunward = (normal.x * sun.x + normal.y * sun.y + normal.z * sun.z) / max(normal.length(), 1e-12)
  0.7 + 0.42 * (if normal.z < 0.0 { -sunward } else { sunward })
}
