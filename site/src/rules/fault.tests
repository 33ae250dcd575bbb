import random
import ./chart { Chart, FieldCount, Join }
import ./facing { Side }
import ./likeness { find_placing }
import ./outing { Deed, Outing }
import ./villages { Village, laid_out, uncharted }

fn fault_in(village: Village, map: Str, deeds: [Deed]) -> Fault {
  world = village.world()
  find_fault(laid_out(world.field_count(), map), Outing.after(world, deeds).notebook)
}

test "a missing twist is traced to the crossing that showed it" {
  expect fault_in(:contrary, "0t-0b 0r-0l", [:cross(:top), :cross(:left)])
    == :wrong_twist(2, Edge { field: 0, side: :left })
}

test "a wrong partner is told from a wrong twist" {
  expect fault_in(:contrary, "0t-0r 0b-0l", [:cross(:top)])
    == :wrong_partner(1, Edge { field: 0, side: :top })
}

test "nothing is given away about lanes that haven't been walked" {
  expect fault_in(:contrary, "0t-0b 0r-0l", [:cross(:top)]) == :unexplored
}

test "a map whose fields don't meet is in pieces" {
  expect fault_in(:hitherby, "0t-0b 0r-0l 1t-1b 1r-1l", []) == :in_pieces
}

// Writes down each crossing as the page tells the player to.
fn survey(outing: Outing) -> Chart {
  var map = Chart(outing.world.field_count())
  for i in 1..outing.notebook.size {
    direction = outing.notebook[i].direction else continue
    from = outing.notebook[i - 1].seen else continue
    to = outing.notebook[i].seen else continue
    map.join(Join {
      from: from.edge_at(direction),
      to: to.edge_at(direction.opposite()),
      is_twisted: from.facing.is_mirrored != to.facing.is_mirrored,
    })
  }

  map
}

test "whoever maps what they see is accepted, however they wander" (count: FieldCount, seed: Int) {
  world = uncharted(count, seed)
  var outing = Outing(world), rng = random.new(seed)
  for _ in 0..400 {
    for deed in [Deed.cross(Side.all[rng.below(4)]), :plant, :sleep] { outing.do(deed) }
  }

  map = World.of(survey(outing)) else panic("400 crossings should take every lane")
  expect find_placing(world, map.chart) is not none
  expect find_fault(map, outing.notebook) == :unexplored
}
