// Small pictures of fields, for the map and the notebook.
import ../rules/facing { Facing }
import ../rules/world { Pose }
import ../scene/art { Shape }

// A field's letter as it was seen, with the church if it's the village. It's 100 across, around
// 0, 0.
pub view FieldSketch(seen: Pose) {
  <g class="sketch" transform={transform_of(seen.facing)}>
    if seen.field == 0 {
      <g transform="translate(-8 -4) scale(0.2)"><Shapes shapes={art.church()}/></g>
    }
    <g transform="scale(0.85)"><Shapes shapes={[art.letter(seen.field)]}/></g>
  </g>
}

fn transform_of(facing: Facing) -> Text {
  "rotate({90 * Int(facing.top)}) scale({if facing.is_mirrored { -1 } else { 1 }} 1)"
}

view Shapes(shapes: [Shape]) {
  for i, shape in shapes key i {
    if shape.width > 0.0 {
      <path
        d={shape.path}
        fill="none"
        stroke={shape.color}
        stroke-width={shape.width}
        stroke-linecap="round"
        stroke-linejoin="round"
      />
    } else {
      <path d={shape.path} fill={shape.color}/>
    }
  }
}
