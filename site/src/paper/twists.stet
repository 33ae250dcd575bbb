// Finds a place on each twisted thread for its mark. Marks are painted last, so only another mark
// could hide one. Each begins in a place that's kept for it, and only moves to one that's free.
import ../rules/chart { FieldCount, Join, edges }
import ../scene/vector { Vector }
import ./layout

// A thread is still curving at less than this from a corner.
const corner_room = 27.0

// A mark needs this much room on each side of its middle, along its thread and across it.
const half_length = 12.0
const half_width = 9.0

// A dot doesn't shrink with the paper, so this is its radius on the narrowest phone.
const dot_radius = 20.0

pub data Mark { spot: Vector, is_across: Bool }

// A rectangle of the paper, which reaches so far from its middle each way.
data Patch { middle: Vector, reach: Vector }

data Straight { from: Vector, to: Vector }

// The mark of each twisted thread, by its number.
pub fn marks(field_count: FieldCount, threads: [Join?]) -> Map<Int, Mark> {
  var placed = Map<Int, Mark>(), straights = Map<Int, List<Straight>>()
  for number, thread in threads {
    join = thread else continue
    straights[number] = straights_of(layout.route(join, number))
    if join.is_twisted { placed[number] = kept_for(join, straights[number]) }
  }

  lines = straights.values().flat_map(route => route.map(straight => straight.patch()))
  dots = edges(field_count).map(edge => Patch {
    middle: layout.gate(edge),
    reach: Vector { x: dot_radius, y: dot_radius },
  })

  for number in placed.keys() {
    others = placed.keys().filter(other => other != number).map(other => placed[other].patch())
    free = places_on(straights[number]).filter(mark => mark.meets(dots) + mark.meets(others) == 0)

    // The fewer threads run under a mark, the plainer it is whose it is.
    if free.min_by(mark => mark.meets(lines)) is some(best) { placed[number] = best }
  }

  placed
}

// This is in the alley beside the join's first edge. Two edges that face each other share an alley,
// so one has the place next to its dot, and the other the place just short of the next alley.
fn kept_for(join: Join, route: [Straight]) -> Mark {
  if route is [only] { return only.mark_at(only.length() / 2.0) }
  route[1].mark_at(if join.from.side is :top | :left { 26.5 } else { 49.5 })
}

// The longest straight comes first, from its middle outward.
fn places_on(route: [Straight]) -> List<Mark> {
  var places = List<Mark>()
  for straight in route.sorted_by(it => -it.length()) {
    var distance = straight.length() / 2.0
    while distance >= corner_room {
      places += [straight.mark_at(distance), straight.mark_at(straight.length() - distance)]
      distance -= 4.0
    }
  }

  places
}

fn straights_of(points: [Vector]) -> List<Straight> {
  List.filled_by(points.size - 1, i => Straight { from: points[i], to: points[i + 1] })
}

fn Straight.length(self) -> F64 { (@to - @from).length() }

fn Straight.mark_at(self, distance: F64) -> Mark {
  Mark { spot: @from + (@to - @from) / @length() * distance, is_across: @from.y == @to.y }
}

fn Straight.patch(self) -> Patch {
  half = (@to - @from) / 2.0
  Patch { middle: @from + half, reach: Vector { x: half.x.abs(), y: half.y.abs() } }
}

fn Mark.patch(self) -> Patch {
  (x, y) = if @is_across { (half_length, half_width) } else { (half_width, half_length) }
  Patch { middle: @spot, reach: Vector { x, y } }
}

// How many of these patches the mark would lie on.
fn Mark.meets(self, patches: [Patch]) -> Int {
  own = @patch()
  patches.count(other => {
    (apart, needed) = (other.middle - own.middle, other.reach + own.reach)
    apart.x.abs() < needed.x and apart.y.abs() < needed.y
  })
}
