// Says what's wrong with a map that was turned down. It uses only what the player has seen, so that
// it never gives the answer away.
import ./chart { Chart, Edge }
import ./outing { Entry }
import ./world { World }

pub type Fault =
  // The notebook has a crossing that leaves by this edge, and arrives somewhere else.
  | wrong_partner(crossing: Int, edge: Edge)
  // It arrives where the map says, but with the other handedness.
  | wrong_twist(crossing: Int, edge: Edge)
  | in_pieces
  // The map agrees with all that the notebook shows.
  | unexplored

// Crossings are counted from 1.
pub fn find_fault(map: World, notebook: [Entry]) -> Fault {
  var crossing = 0
  for i in 1..notebook.size {
    direction = notebook[i].direction else continue
    crossing += 1
    from = notebook[i - 1].seen else continue
    to = notebook[i].seen else continue
    foretold = map.cross(from, direction)
    if foretold == to { continue }

    (edge, behind) = (from.edge_at(direction), direction.opposite())
    if foretold.edge_at(behind) == to.edge_at(behind) { return :wrong_twist(crossing, edge) }
    return :wrong_partner(crossing, edge)
  }

  if map.is_connected() { :unexplored } else { :in_pieces }
}
