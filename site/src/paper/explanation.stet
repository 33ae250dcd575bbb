// The page's sentences about a map that has been checked.
import ../rules/fault { Fault, find_fault }
import ../rules/outing { Entry, letters }
import ../rules/progress { Score }
import ../rules/surface { Surface, surface_of }
import ../rules/world { World }
import ../words

pub fn objection(map: World, notebook: [Entry]) -> Text {
  shape = if map.is_connected() { " It would fold up into {surface_of(map).title}." } else { "" }
  "That map isn't this world.{shape} {clue(find_fault(map, notebook))}"
}

fn clue(fault: Fault) -> Text {
  by_letters = "This goes by the letters as they're printed on your map."
  match fault {
    :wrong_partner(crossing, edge) => "Look again at crossing {crossing}, which left {letters[edge.field]} by its {edge.side.name} edge and came out somewhere else. {by_letters}"
    :wrong_twist(crossing, edge) => "Look again at crossing {crossing}, which shows that the twist is wrong at {words.edge_name(edge)}. {by_letters}"
    :in_pieces => "It falls into separate pieces, and every field here can be reached on foot."
    :unexplored => "The mistake is on a lane that you haven't yet walked from one sign to another."
  }
}

pub fn feat(score: Score) -> Text {
  days = if score.days == 1 { "in one day" } else { "over {score.days} days" }
  tries = if score.wrong_maps == 0 {
    "right first time"
  } else {
    "after {score.wrong_maps.with_noun("wrong map", "wrong maps")}"
  }

  "{score.crossings.with_noun("crossing", "crossings")} {days}, {tries}"
}

pub table portrait(found: Surface) -> Str {
  :sphere            => "Sew up the hedges and puff it out, and your world is a ball, just like the one that you're sitting on."
  :doughnut          => "Some lanes go round the ring and some go through the hole. Mathematicians call it a torus."
  :double_doughnut   => "It's two doughnuts that have stuck together, so there are two holes for a lane to go through."
  :projective_plane  => "It's a Möbius strip with its rim sewn shut. A model has to pass through itself, though your lanes never do."
  :klein_bottle      => "It's a bottle with no inside. A model has to pass through its own wall, though your lanes never do."
  :dyck              => "It's a doughnut with a Möbius strip sewn into it. Walther von Dyck showed that three such strips in a ball make the same thing."
  :handled_bottle    => "It's a bottle with no inside, and a doughnut stuck to it. Four Möbius strips sewn into a ball make the same thing."
  :two_handled_plane => "Five Möbius strips sewn into a ball make the same thing. Four fields can't be tangled any further."
}
