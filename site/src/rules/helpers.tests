import random { Rng }
import ./chart { Chart, Join }
import ./facing { facings }
import ./world { Pose, World }

// A map of the world, with its fields shuffled, turned and turned over at random.
pub fn redrawn(world: World, edit rng: Rng) -> Chart {
  count = world.field_count()
  var placing = List.filled_by(count, field => Pose { field, facing: facings[rng.below(8)] })
  rng.shuffle(edit placing)
  joins = world.chart.joins().map(join => {
    (here, there) = (placing[join.from.field], placing[join.to.field])
    flips = [join.is_twisted, here.facing.is_mirrored, there.facing.is_mirrored].count(it => it)
    Join {
      from: here.draws(join.from.side),
      to: there.draws(join.to.side),
      is_twisted: flips % 2 == 1,
    }
  })

  Chart.of(count, joins)
}
