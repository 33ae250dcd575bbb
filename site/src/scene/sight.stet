// Works out what the walker could see if there were no fog. A line of sight goes through hedges
// just as a walker would, so it may pass through the same field many times. Two lines that go on
// either side of a corner may even find different fields in the same place.
//
// Distances here are in fields, from the middle of the one that the walker is in.
import ../rules/facing { Side }
import ../rules/world { Pose, World }
import ./vector { Vector, toward }

// The lines of sight from `first` round to `last`, clockwise.
pub data Wedge { first: Vector, last: Vector }

// A field that appears around `middle`, to the lines of sight in `wedges`.
pub data Glimpse { middle: Vector, pose: Pose, wedges: List<Wedge> }

// The lines of sight along which this field gives way to another in the same place. A line that
// only grazes the field's corner may be among them.
pub fn Glimpse.seams(self) -> List<Vector> {
  @wedges
    .map(wedge => wedge.first)
    .filter(ray => not @wedges.any(wedge => wedge.last.is_along(ray)))
}

data Gaze { eye: Vector, reach: Vector, glimpses: List<Glimpse> }

// Leaves out the fields whose middles are further than `reach` from the eye, across or down.
pub fn look_around(world: World, pose: Pose, eye: Vector, reach: Vector) -> List<Glimpse> {
  home = Glimpse { middle: Vector {}, pose, wedges: [] }
  var gaze = Gaze { eye, reach, glimpses: [home] }
  for side in Side.all {
    gaze.enter(world, toward(side), world.cross(pose, side), gaze.span(Vector {}, side))
  }

  gaze.glimpses
}

fn Gaze.enter(edit self, world: World, middle: Vector, pose: Pose, wedge: Wedge) {
  if (middle.x - @eye.x).abs() > @reach.x or (middle.y - @eye.y).abs() > @reach.y { return }
  if @glimpses.find_where(it => it.middle == middle and it.pose == pose) is some(index) {
    @glimpses[index].wedges.push(wedge)
  } else {
    @glimpses.push(Glimpse { middle, pose, wedges: [wedge] })
  }

  for side in Side.all {
    through = wedge.within(@span(middle, side)) else continue
    @enter(world, middle + toward(side), world.cross(pose, side), through)
  }
}

// The lines of sight that leave a field by one side. For a side that faces the eye, the wedge is
// inside out, and so holds nothing.
fn Gaze.span(self, middle: Vector, side: Side) -> Wedge {
  gate = middle + toward(side) * 0.5 - @eye
  along = toward(side.clockwise()) * 0.5
  Wedge { first: gate - along, last: gate + along }
}

fn Wedge.within(self, other: Wedge) -> Wedge? {
  first = if @first.precedes(other.first) { other.first } else { @first }
  last = if other.last.precedes(@last) { other.last } else { @last }
  if first.precedes(last) { Wedge { first, last } } else { none }
}
