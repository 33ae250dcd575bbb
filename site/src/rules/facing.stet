// The four sides of a square, and the eight ways that a square can lie.

// These go clockwise. A side is also a direction to walk in.
pub type Side = top | right | bottom | left

// A negative number of quarters turns anticlockwise.
pub fn Side.turned(self, quarters: Int) -> Side {
  match (Int(self) + quarters.floor_mod(4)) % 4 {
    0 => :top
    1 => :right
    2 => :bottom
    else => :left
  }
}

pub table Side.opposite(self) -> Side {
  :top    => :bottom
  :right  => :left
  :bottom => :top
  :left   => :right
}

// How a square lies in front of whoever is looking at it. `top` is where its own top has gone.
pub data Facing { top: Side = :top, is_mirrored: Bool = false }

pub const upright = Facing {}

pub const facings: List<Facing> = [
  Facing { top: :top },
  Facing { top: :right },
  Facing { top: :bottom },
  Facing { top: :left },
  Facing { top: :top, is_mirrored: true },
  Facing { top: :right, is_mirrored: true },
  Facing { top: :bottom, is_mirrored: true },
  Facing { top: :left, is_mirrored: true },
]

// Where one of the square's own sides is seen.
pub fn Facing.shows(self, side: Side) -> Side {
  @top.turned(if @is_mirrored { -Int(side) } else { Int(side) })
}

// Which of the square's own sides is seen in this direction.
pub fn Facing.side_at(self, direction: Side) -> Side {
  claim @shows(result) == direction

  quarters = Int(direction) - Int(@top)
  Side.top.turned(if @is_mirrored { -quarters } else { quarters })
}

// The one facing of this handedness that shows `side` in `direction`.
pub fn Facing.showing(side: Side, direction: Side, is_mirrored: Bool) -> Facing {
  claim result.shows(side) == direction and result.is_mirrored == is_mirrored

  Facing { top: direction.turned(if is_mirrored { Int(side) } else { -Int(side) }), is_mirrored }
}

// How a drawing looks now, if it was made upright while its square lay as `drawn`.
pub fn Facing.since(self, drawn: Facing) -> Facing {
  claim every side: Side { result.shows(drawn.shows(side)) == @shows(side) }
  claim (result == upright) == (self == drawn)

  Facing { top: @shows(drawn.side_at(:top)), is_mirrored: @is_mirrored != drawn.is_mirrored }
}
