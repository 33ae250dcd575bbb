// Reads joins out of the notebook. A crossing only shows one if there was a sign at both ends.
import ./chart { Edge, Field, Join, Passage }
import ./likeness { is_drawn_as }
import ./outing { Entry, Outing }
import ./world { Pose, World }

part proofs/mapping

// Crossings are numbered from 1. The join goes the way that it was walked, in the map's terms.
pub data Evidence { crossing: Int, join: Join }

// Whether the world has this join. Each square of the map stands for the field that has its letter,
// as that field lay when the sign was planted.
pub spec fn is_true(join: Join, outing: Outing) -> Bool {
  from = outing.signs.get(join.from.field) else return false
  to = outing.signs.get(join.to.field) else return false
  outing.world.passage(from.edge_at(join.from.side)) == Passage {
    to: to.edge_at(join.to.side),
    is_twisted: join.is_twisted != (from.facing.is_mirrored != to.facing.is_mirrored),
  }
}

// The notebook never misleads. The guide spells out the latest join, and a clue may name any.
pub proof fn the_notebook_shows_true_joins(outing: Outing) {
  claim every evidence in evidence_in(outing.notebook) { is_true(evidence.join, outing) }
  claim if latest_join(outing.notebook) is some(join) { is_true(join, outing) }

  prove every i in 1..outing.notebook.size {
    if join_between(outing.notebook[i - 1], outing.notebook[i]) is some(join) {
      is_true(join, outing)
    }
  } by {
    each_line_shows_a_true_join(outing, i)
  }
}

// Whoever finishes a map with nothing but true joins is accepted, however they planted their signs.
pub proof fn a_map_of_true_joins_is_right(outing: Outing, map: World) {
  require map.field_count() == outing.world.field_count()
  require every join: Join {
    if map.chart.lists(join) { is_true(join, outing) }
  }

  claim any placing: List<Pose> { is_drawn_as(outing.world, map.chart, placing) }

  the_signs_place_the_fields(outing, map)
}

// What the crossing that ends at this line shows.
spec fn is_shown_at(notebook: [Entry], line: Int, evidence: Evidence) -> Bool {
  1 <= line < notebook.size
    and join_between(notebook[line - 1], notebook[line]) == evidence.join
    and evidence.crossing == notebook[1..line + 1].count(entry => entry.direction is not none)
}

// For each line, the number of the latest crossing. A clue and the notebook both go by these, so
// that the crossing which is marked is the one that's named.
pub fn crossing_numbers(notebook: [Entry]) -> List<Int> {
  claim result.size == notebook.size
  claim every line in 1..notebook.size {
    result[line] == notebook[1..line + 1].count(entry => entry.direction is not none)
  }

  var numbers = List.filled(notebook.size, 0)
  for line in 1..notebook.size {
    numbers[line] = numbers[line - 1] + (if notebook[line].direction is none { 0 } else { 1 })
  }

  numbers
}

pub fn evidence_in(notebook: [Entry]) -> List<Evidence> {
  claim every evidence in result {
    any line in 1..notebook.size { is_shown_at(notebook, line, evidence) }
  }

  claim every line in 1..notebook.size {
    if join_between(notebook[line - 1], notebook[line]) is some(join) {
      any evidence in result { evidence.join == join }
    }
  }

  numbers = crossing_numbers(notebook)
  var found = List<Evidence>()
  for i in 1..notebook.size {
    if join_between(notebook[i - 1], notebook[i]) is some(join) {
      found.push(Evidence { crossing: numbers[i], join })
    }
  }

  found
}

// The join that led to where the walker is now.
pub fn latest_join(notebook: [Entry]) -> Join? {
  claim if notebook.size > 1 {
    result == join_between(notebook[notebook.size - 2], notebook[notebook.size - 1])
  }

  join_between(try notebook.get(notebook.size - 2), try notebook.last())
}

fn join_between(before: Entry, after: Entry) -> Join? {
  claim (result is none) == (before.seen is none or after.direction is none or after.seen is none)

  (from, direction, to) = (try before.seen, try after.direction, try after.seen)
  Join {
    from: from.edge_at(direction),
    to: to.edge_at(direction.opposite()),
    is_twisted: from.facing.is_mirrored != to.facing.is_mirrored,
  }
}
