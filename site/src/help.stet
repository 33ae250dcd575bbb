// How to play, with a worked example.
import icons { Icon }
import widgets/shortcuts
import ./dialogs
import ./keys
import ./paper/sketch { FieldSketch }
import ./rules/facing { Facing }
import ./rules/world { Pose }

pub view Help() {
  <dialogs.Frame heading="How to play" aria-label="How to play">
    <p>
      "This world is a few square fields, and every edge is joined to exactly one other. "
      "Plant a sign in each meadow, and name a field's edges by its letter: "
      "the top edge is the one that the letter's top points to, however it's lying."
    </p>
    <Example arrival={Facing { top: :left }}>
      "You walk right, and F is lying with its top toward the hedge behind you. "
      <strong>"Join R right to F top."</strong>
    </Example>
    <Example arrival={Facing { is_mirrored: true }}>
      "This time F is mirrored, and its arms point back at you. Just one of the two letters is mirrored, so "
      <strong>"join R right to F right, with a twist."</strong>
    </Example>
    <p>
      "Footprints mark the lanes that you've walked, though in fog a meadow only shows them once it has a sign. "
      "Each crossing spends some daylight. You win one star for a true map, one for finishing on the first day, "
      "and one for being right the first time that you check. "
      "It doesn't matter which square you use for which field, or if you draw one turned round or turned over. "
      "But the guide and the clues go by the letters, as they're printed on the squares."
    </p>
    <p>
      "Under Villages, " <strong>"Make a world"</strong>
      " opens a drawing board, which says what your joins would make. Name the world, and you can walk in it. "
      "In one of your worlds or a parish, " <strong>"Send this world"</strong>
      " copies a link, and whoever opens that starts there, in fog."
    </p>
    <shortcuts.Sheet commands={keys.commands}/>
    <p>"If you Tab to the notebook or to the model of a surface, the arrows move that instead."</p>
  </dialogs.Frame>
}

view Example(arrival: Facing, children: view()) {
  <div class="example">
    <svg class="tile" viewBox="-40 -40 80 80" aria-hidden="true"><FieldSketch seen={Pose {}}/></svg>
    <Icon name={icons.arrow_right}/>
    <svg class="tile" viewBox="-40 -40 80 80" aria-hidden="true">
      <FieldSketch seen={Pose { field: 1, facing: arrival }}/>
    </svg>
    <p>children()</p>
  </div>
}
