// The four sides of a square, and the eight ways that a square can lie.
import json { Json }

// These go clockwise. A side is also a direction to walk in.
pub type Side = top | right | bottom | left
Side is Json

pub table Side.clockwise(self) -> Side {
  :top    => :right
  :right  => :bottom
  :bottom => :left
  :left   => :top
}

pub fn Side.opposite(self) -> Side { @clockwise().clockwise() }

pub fn Side.anticlockwise(self) -> Side { @opposite().clockwise() }

// How a square lies in front of whoever is looking at it. `top` is where its own top has gone.
pub data Facing { top: Side = :top, is_mirrored: Bool = false }

pub const upright = Facing {}

pub const facings: List<Facing> = [
  Facing { top: :top },
  Facing { top: :right },
  Facing { top: :bottom },
  Facing { top: :left },
  Facing { top: :top, is_mirrored: true },
  Facing { top: :right, is_mirrored: true },
  Facing { top: :bottom, is_mirrored: true },
  Facing { top: :left, is_mirrored: true },
]

// Where one of the square's own sides is seen.
pub fn Facing.shows(self, side: Side) -> Side {
  right = if @is_mirrored { @top.anticlockwise() } else { @top.clockwise() }
  match side {
    :top => @top
    :right => right
    :bottom => @top.opposite()
    :left => right.opposite()
  }
}

// A facing really is a rigid turn or a reflection, which keeps the sides in their order.
claim every facing: Facing {
  every side: Side {
    seen = facing.shows(side)
    facing.shows(side.clockwise())
      == if facing.is_mirrored { seen.anticlockwise() } else { seen.clockwise() }
  }
}

// Which of the square's own sides is seen in this direction.
pub fn Facing.side_at(self, direction: Side) -> Side {
  claim every side: Side { (@shows(side) == direction) == (side == result) }

  if @shows(:top) == direction { return :top }
  if @shows(:right) == direction { return :right }
  if @shows(:bottom) == direction { :bottom } else { :left }
}

// The one facing of this handedness that shows `side` in `direction`.
pub fn Facing.showing(side: Side, direction: Side, is_mirrored: Bool) -> Facing {
  claim result.shows(side) == direction and result.is_mirrored == is_mirrored

  top = match side {
    :top => direction
    :bottom => direction.opposite()
    :right => if is_mirrored { direction.clockwise() } else { direction.anticlockwise() }
    :left => if is_mirrored { direction.anticlockwise() } else { direction.clockwise() }
  }

  Facing { top, is_mirrored }
}

// How a drawing looks now, if it was made upright while its square lay as `drawn`.
pub fn Facing.since(self, drawn: Facing) -> Facing {
  claim every side: Side { result.shows(drawn.shows(side)) == @shows(side) }
  claim (result == upright) == (self == drawn)

  Facing { top: @shows(drawn.side_at(:top)), is_mirrored: @is_mirrored != drawn.is_mirrored }
}

pub proof fn one_side_settles_a_facing(a: Facing, b: Facing, direction: Side) {
  require a.is_mirrored == b.is_mirrored and a.side_at(direction) == b.side_at(direction)
  claim a == b
}

pub proof fn sides_of_a_drawing(now: Facing, drawn: Facing, direction: Side) {
  claim now.since(drawn).side_at(direction) == drawn.shows(now.side_at(direction))
}
