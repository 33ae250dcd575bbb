import ./villages { laid_out }

fn board_with(field_count: FieldCount, layout: Str) -> Board {
  var board = Board { field_count }
  for join in laid_out(field_count, layout).chart.joins() { board.join(join) }
  board
}

test "fewer squares rub out just the joins that touch the lost ones, and the rest keep their numbers" {
  var board = board_with(3, "0t-2b 0r~1l 0b-0l 1t-2t 1r-1b 2r-2l")
  before = copy board.threads
  board.resize(2)
  expect board.threads == [none, before[1], before[2], none, before[4], none]
  expect board.outlook() == :loose(2)
  board.resize(4)
  expect board.outlook() == :loose(10) and board.chart().joins().size == 3
}

test "only a whole world in one piece, with a good name, can be walked in" {
  var board = board_with(2, "0t-0b 0r-0l 1t-1b 1r-1l")
  board.name = "Apart"
  expect board.outlook() == :in_pieces and board.plan() is none
  board.resize(1)
  expect board.outlook() is :whole(_, :doughnut) and board.plan()?.name == "Apart"
  board.name = ""
  expect board.outlook() is :whole(_, :doughnut) and board.plan() is none
}

fn named(name: Str) -> Name? { Board { name }.good_name() }

test "a name is trimmed of any kind of space, and counted in code points" {
  expect named("\u{a0} Two  words\u{3000}\t") == "Two  words" and named(" \u{2003} ") is none
  expect named(" {"🐑".repeat(30)} ") == "🐑".repeat(30) and named("🐑".repeat(31)) is none
  expect named("e\u{301}".repeat(15)) is not none and named("e\u{301}".repeat(16)) is none
}

type Stroke = join(Join) | erase(Edge) | resize(FieldCount)

test "whatever is done on the board is in its saved text, and never needs a ninth thread" (
  strokes: List<Stroke>,
) {
  var board = Board()
  for stroke in strokes {
    match stroke {
      :join(join) => board.join(join)
      :erase(edge) => board.erase(edge)
      :resize(count) => board.resize(count)
    }
  }

  expect board.threads.size <= 8 and json.decode<Board>(json.encode(board)) == board
}
