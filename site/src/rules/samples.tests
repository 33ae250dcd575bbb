// Builds plain values for any test. Helpers that drive the page are in ../helpers.tests.
import random { Rng }
import ./chart { Chart, FieldCount, Join }
import ./facing { facings }
import ./journey { Journey, Place }
import ./outing { Deed }
import ./plan { Name, Plan }
import ./villages { laid_out, uncharted }
import ./world { Pose, World }

// The layout is written as for `laid_out`, such as "0t-0b 0r~0l".
pub fn plan_of(name: Name, field_count: FieldCount, layout: Str) -> Plan {
  Plan.of(name, laid_out(field_count, layout).chart) else panic("it's in one piece")
}

// A world with the joins of the parish that this seed deals.
pub fn dealt(name: Name, field_count: FieldCount, seed: Int) -> Plan {
  Plan.of(name, uncharted(field_count, seed).chart) else panic("a parish is in one piece")
}

// A new game in which the player has gone to this place, and then walked, drawn and checked.
pub fn journey_in(
  place: Place,
  deeds: [Deed] = [],
  joins: [Join] = [],
  is_checked: Bool = false,
) -> Journey {
  var journey = Journey()
  journey.travel(place)
  journey.update(place, (progress, world) => {
    for deed in deeds { progress.do(world, deed) }
    for join in joins { progress.join(world, join) }
    if is_checked { progress.check(world) }
  })

  journey
}

// A map of the world, with its fields shuffled, turned and turned over at random.
pub fn rearranged(world: World, edit rng: Rng) -> Chart {
  count = world.field_count()
  var placing = List.filled_by(count, field => Pose { field, facing: facings[rng.below(8)] })
  rng.shuffle(edit placing)
  joins = world.chart.joins().map(join => {
    (here, there) = (placing[join.from.field], placing[join.to.field])
    flips = [join.is_twisted, here.facing.is_mirrored, there.facing.is_mirrored].count(it => it)
    Join {
      from: here.draws(join.from.side),
      to: there.draws(join.to.side),
      is_twisted: flips % 2 == 1,
    }
  })

  Chart.of(count, joins)
}
