test "a quarter turn moves every side clockwise" {
  expect Side.all.map(side => Facing { top: :right }.shows(side)) == [:right, :bottom, :left, :top]
}

test "a mirror swaps left and right" {
  mirrored = Facing { is_mirrored: true }
  expect Side.all.map(side => mirrored.shows(side)) == [:top, :left, :bottom, :right]
}

test "a sign that's planted in a turned field looks turned back when the field is upright" {
  expect upright.since(Facing { top: :right }) == Facing { top: :left }
}
