table euler_number_of(part: Part) -> Int {
  :ball            => 2
  :boy             => 1
  :ring or :bottle => 0
}

// Sticking two closed surfaces together takes a disc from each.
test "each model's parts add up to its surface" (shape: Surface) {
  parts = parts_of(shape)
  expect parts.sum(euler_number_of) - 2 * (parts.size - 1) == shape.euler_number()
  expect parts.any(part => part is :boy | :bottle) != shape.is_two_sided()
}

test "no part has a gap where its ends should meet" (part: Part) {
  for column in 0..=columns {
    end = grid_point(part, rows, column)
    expect List
      .filled_by(columns + 1, i => grid_point(part, 0, i))
      .any(start => (start - end).length() < 1e-9)
  }
}
