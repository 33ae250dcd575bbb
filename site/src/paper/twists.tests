import random
import ../rules/chart { Edge, max_fields }

// These measure what's painted: a bow tie that's 20 by 14, in a line that's 2.2 thick, and a dot
// that's 28 pixels across, where the paper's 374 units have 280.
fn half_size(mark: Mark) -> Vector {
  if mark.is_across { Vector { x: 11.1, y: 8.1 } } else { Vector { x: 8.1, y: 11.1 } }
}

fn are_apart(one: Mark, other: Mark) -> Bool {
  (apart, needed) = (one.spot - other.spot, half_size(one) + half_size(other))
  apart.x.abs() > needed.x or apart.y.abs() > needed.y
}

fn is_off_the_dots(count: FieldCount, mark: Mark) -> Bool {
  edges(count).all(edge => {
    (apart, half) = (layout.gate(edge) - mark.spot, half_size(mark))
    gap = Vector { x: max(apart.x.abs() - half.x, 0.0), y: max(apart.y.abs() - half.y, 0.0) }
    gap.length() > 14.0 * 374.0 / 280.0
  })
}

// Whether the mark lies along one of the route's straights, and short of its corners.
fn is_on(route: [Vector], mark: Mark) -> Bool {
  List
    .filled_by(route.size - 1, i => (route[i] - mark.spot, route[i + 1] - mark.spot))
    .any(((a, b)) => {
      (aside, ends) = if mark.is_across {
        ((a.y, b.y), (a.x, b.x))
      } else {
        ((a.x, b.x), (a.y, b.y))
      }

      aside == (0.0, 0.0) and min(ends.0, ends.1) <= -18.0 and max(ends.0, ends.1) >= 18.0
    })
}

data Kept { ends: List<Edge>, number: Int, mark: Mark }

test "no two threads that can share a map have their kept places together" {
  var all = List<Kept>()
  for from in edges(max_fields) {
    for to in edges(max_fields).filter(edge => edge != from) {
      for number in 0..2 * max_fields {
        route = layout.route(Join { from, to }, number)
        mark = kept_for(Join { from, to }, straights_of(route))
        expect is_on(route, mark) and is_off_the_dots(max_fields, mark)
        all.push(Kept { ends: [from, to], number, mark })
      }
    }
  }

  expect all.size == 16 * 15 * 8
  for at, one in all {
    for other in all[..at] {
      if are_apart(one.mark, other.mark) or one.number == other.number { continue }
      expect one.ends.any(edge => other.ends.has(edge))
    }
  }
}

test "on any map, each twist has a mark on its thread, apart from the dots and the other marks" (
  count: FieldCount,
  seed: Int,
) {
  var rng = random.new(seed), loose = edges(count)
  rng.shuffle(edit loose)
  threads: List<Join?> = List.filled_by(2 * count, i => {
    join = Join { from: loose[2 * i], to: loose[2 * i + 1], is_twisted: rng.chance(0.8) }
    if rng.chance(0.9) { some(join) } else { none }
  })

  placed = marks(count, threads)
  for number, thread in threads { expect placed.has(number) == (thread?.is_twisted == true) }
  for number, mark in placed {
    expect is_on(layout.route(threads[number] else panic("it's twisted"), number), mark)
    expect is_off_the_dots(count, mark)
    expect placed.all((other, its_mark) => other == number or are_apart(mark, its_mark))
  }
}

test "a mark is in the middle of its longest straight, unless another thread runs there" {
  (r, g) = (Edge { field: 0, side: :right }, Edge { field: 2, side: :right })
  down = Join { from: r, to: g, is_twisted: true }
  across = Join { from: Edge { field: 1, side: :right }, to: Edge { field: 2, side: :left } }
  expect marks(4, [down])[0].spot == Vector { x: 173.0, y: 187.0 }
  expect marks(4, [down, across])[0].spot == Vector { x: 173.0, y: 199.0 }
}

test "threads from an edited save can't make this panic" (count: FieldCount, threads: List<Join?>) {
  expect marks(count, threads).size == threads.count(thread => thread?.is_twisted == true)
}
