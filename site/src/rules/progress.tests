import random
import ./chart { FieldCount }
import ./facing { Side }
import ./samples { rearranged }
import ./surface { Surface, surface_of }
import ./villages { Village, laid_out, uncharted }

const contrary = Village.contrary.world()
const upright = Join { from: Edge { field: 0, side: :top }, to: Edge { field: 0, side: :bottom } }
const across = Join { from: Edge { field: 0, side: :right }, to: Edge { field: 0, side: :left } }
const twisted = Join { ..across, is_twisted: true }

test "a join keeps its number when it's twisted, or when another is rubbed out" {
  var progress = Progress {}
  progress.join(contrary, upright)
  progress.join(contrary, across)
  progress.erase(contrary, upright.to)
  progress.join(contrary, twisted)
  expect progress.threads == [none, some(twisted)]
  progress.join(contrary, upright)
  expect progress.threads == [some(upright), some(twisted)]
}

test "a wrong map counts once, however often it's checked" {
  var progress = Progress { deeds: [:cross(:top)], threads: [upright, across] }
  progress.check(contrary)
  progress.check(contrary)
  progress.join(contrary, twisted)
  progress.check(contrary)
  expect progress.score == Score { days: 1, crossings: 1, wrong_maps: 1 }
  expect progress.best_stars == 2
}

test "an accepted map can't be changed, and starting afresh keeps only its stars" {
  var progress = Progress { threads: [upright, twisted] }
  progress.check(contrary)
  progress.erase(contrary, upright.from)
  expect progress.threads == [some(upright), some(twisted)]
  progress.start_afresh()
  expect progress == Progress { best_stars: 3 }
}

// A day in Much Contrary has light for six crossings.
const first_day = List.filled(6, Deed.cross(:top))

fn checked_after(deeds: [Deed], best_stars: Int = 0) -> Progress {
  var progress = Progress { threads: [upright, twisted], best_stars }
  for deed in deeds { progress.do(contrary, deed) }
  progress.check(contrary)
  progress
}

test "the first day's star can be won at nightfall, but not the next morning" {
  (at_night, next_morning) = (checked_after(first_day), checked_after(first_day + [:sleep]))
  expect at_night.score == Score { days: 1, crossings: 6, wrong_maps: 0 }
  expect next_morning.score == Score { days: 2, crossings: 6, wrong_maps: 0 }
  expect at_night.best_stars == 3 and next_morning.best_stars == 2
}

test "a slower survey counts all of its days, and doesn't take away stars that were won before" {
  progress =
    checked_after(first_day + [:sleep] + first_day + [:sleep, :cross(:left)], best_stars: 3)
  expect progress.score == Score { days: 3, crossings: 13, wrong_maps: 0 }
  expect progress.best_stars == 3
}

test "walking on once the fog has lifted costs no star" {
  var progress = checked_after([])
  for deed in first_day + [:sleep] { progress.do(contrary, deed) }
  progress.check(contrary)
  expect progress.score == Score { days: 1, crossings: 0, wrong_maps: 0 }
}

test "after an accepted map, the walk goes on as before but the signs don't change" (
  count: FieldCount,
  seed: Int,
  earlier: List<Deed>,
  later: List<Deed>,
) {
  world = uncharted(count, seed)
  var progress = Progress { deeds: earlier }
  draw_and_check(edit progress, world, world.chart)
  for deed in later { progress.do(world, deed) }
  expect progress.outing(world).signs == Outing.after(world, earlier).signs
  expect progress.outing(world) == Outing.after(world, earlier + later.filter(it => it != :plant))
}

test "a long walk is rebuilt from its saved text just as it was taken" (
  count: FieldCount,
  seed: Int,
) {
  world = uncharted(count, seed)
  deeds = Side.all.map(side => Deed.cross(side)) + [:plant, :sleep]
  var progress = Progress {}, outing = Outing(world), rng = random.new(seed)
  while outing.day < 8 {
    deed = deeds[rng.below(deeds.size)]
    progress.do(world, deed)
    outing.do(deed)
  }

  expect json.decode<Progress>(json.encode(progress)).outing(world) == outing
}

fn draw_and_check(edit progress: Progress, world: World, map: Chart) {
  for join in map.joins() { progress.join(world, join) }
  progress.check(world)
}

test "a wrong map that's drawn again sideways is still one wrong map" {
  var progress = Progress {}
  for layout in ["0t-0r 0b-0l", "0r-0b 0l-0t", "0t-0b 0r~0l"] {
    draw_and_check(edit progress, contrary, laid_out(1, layout).chart)
  }

  expect progress.score?.wrong_maps == 1
}

// Maps of different surfaces can't be the same map, so this needs no other way to compare them.
test "the score counts each wrong map once, however its fields were turned and named" (
  count: FieldCount,
  seed: Int,
) {
  var rng = random.new(seed), progress = Progress {}, mistakes = Map<Surface, World>()
  world = uncharted(count, seed)
  for _ in 0..5 {
    guess = uncharted(count, rng.below(9999))
    if surface_of(guess) == surface_of(world) { continue }
    mistake = copy mistakes.get_or_insert(surface_of(guess), guess)
    draw_and_check(edit progress, world, rearranged(mistake, edit rng))
  }

  draw_and_check(edit progress, world, rearranged(world, edit rng))
  expect progress.score?.wrong_maps == mistakes.size
}

test "two different wrong maps both count, even if they're of one surface" {
  (world, doughnut) = (Village.hitherby.world(), "0r-1l 0l-1r 0t-0b 1t-1b")
  var progress = Progress {}
  for map in [laid_out(2, doughnut), Village.roundabout.world(), world] {
    draw_and_check(edit progress, world, map.chart)
  }

  expect progress.score?.wrong_maps == 2
}
