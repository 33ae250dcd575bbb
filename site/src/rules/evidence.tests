import ./chart { Edge }
import ./outing { Deed, Outing }
import ./villages { Village }

test "crossings keep their numbers across a night, and waking up shows no join" {
  lost = List.filled(8, Deed.cross(:right))
  outing = Outing.after(Village.hitherby.world(), lost + [:cross(:top), :plant, :sleep])
  join = Join { from: Edge { field: 0, side: :top }, to: Edge { field: 1, side: :bottom } }
  expect evidence_in(outing.notebook) == [Evidence { crossing: 9, join }]
  expect crossing_numbers(outing.notebook) == [0, 1, 2, 3, 4, 5, 6, 7, 8, 9, 9]
  expect latest_join(outing.notebook) is none
}
