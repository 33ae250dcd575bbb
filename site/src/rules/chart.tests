const top = Edge { field: 0, side: :top }
const right = Edge { field: 0, side: :right }
const bottom = Edge { field: 0, side: :bottom }
const left = Edge { field: 0, side: :left }

test "a chart is complete once every edge has a partner" {
  var chart = Chart.of(1, [Join { from: bottom, to: top, is_twisted: true }])
  expect not chart.is_complete()
  chart.join(Join { from: right, to: left })
  expect chart.is_complete()
  expect chart.joins()
    == [Join { from: top, to: bottom, is_twisted: true }, Join { from: right, to: left }]
}

test "joining two edges that are taken frees both of their partners" {
  var chart = Chart.of(1, [Join { from: top, to: bottom }, Join { from: right, to: left }])
  chart.join(Join { from: top, to: left })
  expect chart.joins() == [Join { from: top, to: left }]
  expect chart.passage(bottom) is none and chart.passage(right) is none
}

test "an edge can't be joined to itself, or to a field that isn't there" {
  elsewhere = Edge { field: 1, side: :top }
  expect Chart.of(1, [Join { from: top, to: top }, Join { from: top, to: elsewhere }]).joins() == []
}

test "a chart can be rebuilt from its joins" (field_count: FieldCount, joins: List<Join>) {
  chart = Chart.of(field_count, joins)
  expect Chart.of(field_count, chart.joins()) == chart
}
