// Paints shapes on a canvas, in any facing.
import browser
import math { tau }
import ../rules/facing { Facing }
import ./art { Shape }

pub fn paint_at(pen: CanvasRenderingContext2D, facing: Facing, spot: (F64, F64), shapes: [Shape]) {
  pen.save()
  turn(pen, facing)
  pen.translate(spot.0, spot.1)
  paint_shapes(pen, shapes)
  pen.restore()
}

pub fn turn(pen: CanvasRenderingContext2D, facing: Facing) {
  pen.rotate(F64(Int(facing.top)) * tau / 4.0)
  if facing.is_mirrored { pen.scale(-1, 1) }
}

pub fn paint_shapes(pen: CanvasRenderingContext2D, shapes: [Shape]) {
  pen.line_cap = :round
  pen.line_join = :round
  for shape in shapes {
    if shape.width > 0.0 {
      pen.stroke_style = shape.color
      pen.line_width = shape.width
      pen.stroke(outline(shape))
    } else {
      pen.fill_style = shape.color
      pen.fill(outline(shape))
    }
  }
}

// Reading a path takes longer than painting it, and the same few are painted in every frame.
var outlines = Map<Text, Path2D>()

fn outline(shape: Shape) -> Path2D {
  if not @outlines.has(shape.path) { @outlines[shape.path] = Path2D(shape.path) }
  @outlines[shape.path]
}
