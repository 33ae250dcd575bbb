import random
import ./chart { FieldCount }
import ./samples { rearranged }
import ./surface { post_count, surface_of }
import ./villages { laid_out, uncharted }

fn is_same(field_count: FieldCount, world: Str, map: Str) -> Bool {
  find_placing(laid_out(field_count, world), laid_out(field_count, map).chart) is not none
}

test "a map may be drawn sideways" { expect is_same(1, "0t-0b 0r~0l", "0t~0b 0r-0l") }

test "a map may swap the names of two fields" {
  expect is_same(2, "0t-0r 0b-1t 0l-1b 1r-1l", "1t-1r 1b-0t 1l-0b 0r-0l")
}

test "a field that was first met through a twist may be drawn turned over" {
  expect is_same(2, "0r~1l 0l~1r 0t-0b 1t-1b", "0r-1l 0l-1r 0t-0b 1t-1b")
}

test "a missing twist makes a different map" { expect not is_same(1, "0t-0b 0r~0l", "0t-0b 0r-0l") }

test "two doughnuts with different joins aren't the same map" {
  expect not is_same(2, "0r-1l 0l-1r 0t-0b 1t-1b", "0r-1l 0l-1r 0t-1b 0b-1t")
}

test "an unfinished map matches nothing" {
  expect find_placing(laid_out(1, "0t-0b 0r-0l"), Chart(1)) is none
}

test "a world matches itself with its fields shuffled and turned" (count: FieldCount, seed: Int) {
  world = uncharted(count, seed)
  var rng = random.new(seed)
  expect find_placing(world, rearranged(world, edit rng)) is not none
}

// The explanation counts the world's posts, and letters those of the map.
test "an accepted map has the world's surface and its posts" (count: FieldCount, seed: Int) {
  world = uncharted(count, seed)
  var rng = random.new(seed)
  map = World.of(rearranged(world, edit rng)) else panic("it has every join")
  expect map.is_connected() and post_count(map) == post_count(world)
  if map.is_connected() { expect surface_of(map) == surface_of(world) }
}
