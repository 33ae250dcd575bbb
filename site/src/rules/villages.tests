test "every field of every village can be reached" {
  expect Village.all.all(village => village.world().is_connected())
}

test "a seed always gives the same world" (field_count: FieldCount, seed: Int) {
  world = uncharted(field_count, seed)
  expect world == uncharted(field_count, seed) and world.field_count() == field_count
}

// A save has only a parish's size and seed, so a different deal would change the world under
// someone's map. `random` doesn't promise that `chance` stays the same between releases.
test "a parish is still the world that it was when it was saved" {
  expect uncharted(2, 7) == laid_out(2, "0t-0l 0r-1l 0b-1r 1t-1b")
  expect uncharted(3, 2) == laid_out(3, "0t-1r 0r~1t 0b-2t 0l-2r 1b-1l 2b-2l")
  expect uncharted(3, 9639) == laid_out(3, "0t~2l 0r~1t 0b~2b 0l~2r 1r-1b 1l~2t")
  expect uncharted(4, 1) == laid_out(4, "0t-0r 0b-2l 0l-1l 1t-1b 1r-2r 2t-3l 2b-3t 3r-3b")
  expect uncharted(4, 4979) == laid_out(4, "0t-1t 0r-1l 0b~3b 0l-2t 1r~3r 1b-2b 2r-3t 2l-3l")
  joins = List.filled_by(200, seed => uncharted(3, seed)).flat_map(world => world.chart.joins())
  expect joins.count(join => join.is_twisted) == 297
}
