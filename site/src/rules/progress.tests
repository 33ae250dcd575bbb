import ./villages { Village }

const contrary = Village.contrary.world()
const upright = Join { from: Edge { field: 0, side: :top }, to: Edge { field: 0, side: :bottom } }
const across = Join { from: Edge { field: 0, side: :right }, to: Edge { field: 0, side: :left } }
const twisted = Join { ..across, is_twisted: true }

test "a join keeps its number when it's twisted, or when another is rubbed out" {
  var progress = Progress {}
  progress.join(contrary, upright)
  progress.join(contrary, across)
  progress.erase(contrary, upright.to)
  progress.join(contrary, twisted)
  expect progress.threads == [none, some(twisted)]
  progress.join(contrary, upright)
  expect progress.threads == [some(upright), some(twisted)]
}

test "a wrong map counts once, however often it's checked" {
  var progress = Progress { deeds: [:cross(:top)], threads: [upright, across] }
  progress.check(contrary)
  progress.check(contrary)
  progress.join(contrary, twisted)
  progress.check(contrary)
  expect progress.score == Score { days: 1, crossings: 1, wrong_maps: 1 }
  expect progress.best_stars == 2
}

test "an accepted map can't be changed, and starting afresh keeps only its stars" {
  var progress = Progress { threads: [upright, twisted] }
  progress.check(contrary)
  progress.erase(contrary, upright.from)
  expect progress.threads == [some(upright), some(twisted)]
  progress.start_afresh()
  expect progress == Progress { best_stars: 3 }
}
