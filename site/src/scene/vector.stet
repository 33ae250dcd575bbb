import ../rules/facing { Side }

// A point or a direction on the screen, with y pointing down.
pub data Vector { x: F64 = 0.0, y: F64 = 0.0 }
pub Vector is vector

pub fn Vector.length(self) -> F64 { (@x * @x + @y * @y).sqrt() }

// Whether `other` is less than half a turn clockwise from this direction.
pub fn Vector.precedes(self, other: Vector) -> Bool { @x * other.y - @y * other.x > 1e-9 }

pub fn Vector.is_along(self, other: Vector) -> Bool {
  not @precedes(other) and not other.precedes(self)
}

pub table toward(side: Side) -> Vector {
  :top    => Vector { y: -1.0 }
  :right  => Vector { x: 1.0 }
  :bottom => Vector { y: 1.0 }
  :left   => Vector { x: -1.0 }
}
