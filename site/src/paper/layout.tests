test "every thread runs from gate to gate, on the paper and clear of the squares" (
  count: FieldCount,
) {
  for from in edges(count) {
    for to in edges(count).filter(edge => edge != from) {
      for number in 0..2 * count {
        points = route(Join { from, to }, number)
        expect points.first() == gate(from) and points.last() == gate(to)
        for i in 1..points.size { expect_clear(count, points[i - 1], points[i]) }
      }
    }
  }
}

fn expect_clear(count: FieldCount, from: Vector, to: Vector) {
  expect (from.x == to.x) != (from.y == to.y)
  expect 0.0 < to.x < size(count).x and 0.0 < to.y < size(count).y
  for field in 0..count {
    (a, b) = (from - middle(field), to - middle(field))
    expect min(a.x, b.x) >= 50.0
      or max(a.x, b.x) <= -50.0
      or min(a.y, b.y) >= 50.0
      or max(a.y, b.y) <= -50.0
  }
}
