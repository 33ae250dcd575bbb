test "every field of every village can be reached" {
  expect Village.all.all(village => village.world().is_connected())
}

test "a seed always gives the same world" (field_count: FieldCount, seed: Int) {
  world = uncharted(field_count, seed)
  expect world == uncharted(field_count, seed) and world.field_count() == field_count
}
