// Says what's wrong with a map that was turned down. It uses only what the player has seen, so that
// it never gives the answer away.
import ./chart { Edge, Passage }
import ./evidence { evidence_in }
import ./outing { Entry }
import ./world { World }

pub type Fault =
  // The notebook has a crossing that leaves by this edge, and arrives somewhere else.
  | wrong_partner(crossing: Int, edge: Edge)
  // It arrives where the map says, but with the other handedness.
  | wrong_twist(crossing: Int, edge: Edge)
  | in_pieces
  // The map agrees with all that the notebook shows.
  | unexplored

pub fn Fault.crossing(self) -> Int? {
  match self {
    :wrong_partner(crossing, _) | :wrong_twist(crossing, _) => crossing
    :in_pieces | :unexplored => none
  }
}

pub fn find_fault(map: World, notebook: [Entry]) -> Fault {
  // A clue names a crossing that really disagrees with the map, in the way that it says.
  claim if result is :wrong_partner(crossing, edge) {
    any seen in evidence_in(notebook) {
      seen.crossing == crossing and seen.join.from == edge and map.passage(edge).to != seen.join.to
    }
  }

  claim if result is :wrong_twist(crossing, edge) {
    any seen in evidence_in(notebook) {
      seen.crossing == crossing
        and seen.join.from == edge
        and map.passage(edge) == Passage { to: seen.join.to, is_twisted: not seen.join.is_twisted }
    }
  }

  // There's such a clue whenever any crossing disagrees.
  claim (result is :in_pieces | :unexplored)
    == every seen in evidence_in(notebook) { map.chart.has(seen.join) }
  claim if result is :in_pieces | :unexplored { (result == :unexplored) == map.can_be_toured() }

  for evidence in evidence_in(notebook) {
    (crossing, join) = (evidence.crossing, evidence.join)
    drawn = map.passage(join.from)
    if drawn.to != join.to { return :wrong_partner(crossing, join.from) }
    if drawn.is_twisted != join.is_twisted { return :wrong_twist(crossing, join.from) }
  }

  if map.is_connected() { :unexplored } else { :in_pieces }
}
