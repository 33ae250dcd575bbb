// Small pictures of fields, for the map and the notebook.
import ../rules/facing { Facing }
import ../rules/world { Pose }
import ../scene/art { Shape }

// A field with its letter, lying as it was seen. It's 100 across, around 0, 0.
pub view FieldSketch(seen: Pose) {
  <g class="sketch" transform={transform_of(seen.facing)}>
    if seen.field == 0 {
      <g transform="scale(0.23)" opacity="0.55"><Shapes shapes={art.village}/></g>
      <circle r="25" fill="#fdf6e3" opacity="0.85"/>
    }
    <g transform="scale(0.85)"><Shapes shapes={[art.letter(seen.field)]}/></g>
  </g>
}

fn transform_of(facing: Facing) -> Text {
  "rotate({90 * Int(facing.top)}) scale({if facing.is_mirrored { -1 } else { 1 }} 1)"
}

view Shapes(shapes: [Shape]) {
  for i, shape in shapes key i {
    if shape.width > 0.0 {
      <path
        d={shape.path}
        fill="none"
        stroke={shape.color}
        stroke-width={shape.width}
        stroke-linecap="round"
        stroke-linejoin="round"
      />
    } else {
      <path d={shape.path} fill={shape.color}/>
    }
  }
}
