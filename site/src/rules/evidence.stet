// Reads joins out of the notebook. A crossing only shows one if there was a sign at both ends.
import ./chart { Join }
import ./outing { Entry }

// Crossings are numbered from 1. The join goes the way that it was walked, in the map's terms.
pub data Evidence { crossing: Int, join: Join }

pub fn evidence_in(notebook: [Entry]) -> List<Evidence> {
  var found = List<Evidence>(), crossing = 0
  for i in 1..notebook.size {
    if notebook[i].direction is not none { crossing += 1 }
    if join_between(notebook[i - 1], notebook[i]) is some(join) {
      found.push(Evidence { crossing, join })
    }
  }

  found
}

// The join that led to where the walker is now.
pub fn latest_join(notebook: [Entry]) -> Join? {
  join_between(try notebook.get(notebook.size - 2), try notebook.last())
}

fn join_between(before: Entry, after: Entry) -> Join? {
  (from, direction, to) = (try before.seen, try after.direction, try after.seen)
  Join {
    from: from.edge_at(direction),
    to: to.edge_at(direction.opposite()),
    is_twisted: from.facing.is_mirrored != to.facing.is_mirrored,
  }
}
