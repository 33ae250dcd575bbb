// The worlds that can be played: some that were laid out by hand, and any number of random ones.
import json { Json }
import random
import ./chart { Chart, Edge, Field, FieldCount, Join, edges }
import ./facing { Side }
import ./world { World }

// In a guided village, the page begins by spelling out each crossing.
pub table Village | title: Str      | is_guided: Bool | teaser: Str {
  hitherby        | "Hitherby"      | true            | "One village, one meadow, and no way to leave."
  contrary        | "Much Contrary" | true            | "People who go for a walk come home left-handed."
  roundabout      | "Long Rounding" | false           | "The lanes run straight, and still they come home."
  askew           | "Nether Askew"  | false           | "Nothing here is quite the way that you left it."
  thrice          | "Thrice Lost"   | false           | "Two meadows, and they look just alike."
  tangle          | "Tangle Parva"  | false           | "A small parish, badly knotted."
  wits_end        | "Wits End"      | false           | "Four fields, and no surveyor has come back yet."
}

Village is Json

pub fn Village.world(self) -> World {
  claim never panics
  claim result.can_be_toured()

  built[Int(self)].world
}

type Connected { world: World }
  claim @world.can_be_toured()

// The build lays the villages out, and fails if one has a loose edge or a field that's cut off.
const built: List<Connected> = Village.all.map(connected)

fn connected(village: Village) -> Connected {
  world = village.layout()
  if world.is_connected() { Connected { world } } else { panic("a village has to be in one piece") }
}

fn Village.layout(self) -> World {
  match self {
    :hitherby => laid_out(2, "0r-1l 0t-1t 0l-1r 0b-1b")
    :contrary => laid_out(1, "0t-0b 0r~0l")
    :roundabout => laid_out(2, "0r-1l 0l-1r 0t-1b 0b-1t")
    :askew => laid_out(2, "0t~0r 0l-1r 0b-1t 1b-1l")
    :thrice => laid_out(3, "0r-1l 0l-1r 0t-2b 0b-2t 1t-1b 2l-2r")
    :tangle => laid_out(2, "0r-1l 0t~0b 0l-1t 1r~1b")
    :wits_end => laid_out(4, "0r-1l 0t-2b 0b~0l 1t-3b 1r-2t 1b~3r 2l-3t 2r-3l")
  }
}

// Reads joins such as "0r-1l 0t~0b". The first joins the right of field 0 to the left of field 1,
// and the second has a twist.
pub fn laid_out(field_count: FieldCount, layout: Str) -> World {
  joins = layout.words().list().map(word => Join {
    from: read_edge(word[..2]),
    to: read_edge(word[3..]),
    is_twisted: word[2] == '~',
  })

  World.of(Chart.of(field_count, joins)) else panic("a layout has to join every edge")
}

fn read_edge(text: Str) -> Edge {
  field = Field.of(text[..1].to_int() else -1) else panic("an edge begins with its field")
  side = Side.all.first_where(side => side.name.starts_with(text[1..]))
  Edge { field, side: side else panic("an edge ends with t, r, b or l") }
}

// The same seed always gives the same world, in which every field can be reached.
pub fn uncharted(field_count: FieldCount, seed: Int) -> World {
  claim result.field_count() == field_count and result.can_be_toured()

  var rng = random.new(seed)

  // Nearly every world would be one-sided if all of them were allowed twists.
  may_twist = rng.chance(0.6)
  loop {
    var loose = edges(field_count)
    rng.shuffle(edit loose)
    var chart = Chart(field_count)
    for pair in loose.chunks(2) {
      chart.join(Join { from: pair[0], to: pair[1], is_twisted: may_twist and rng.chance(0.4) })
    }

    if World.of(chart) is some(world) and world.is_connected() { return world }
  }
}
