// These can be confused with each other's labels, in every way.
table Lookalike | text: Str {
  plain         | "Loop"
  first         | "Loop (1)"
  second        | "Loop (2)"
  fourth        | "Loop (4)"
  doubled       | "Loop (1) (1)"
  padded        | "Loop (01)"
  lowercase     | "loop"
}

// Picks the world's own place in a list of all the labels that its name could have.
fn plainly(names: [Text], at: Int) -> Text {
  name = names[at]
  if names.count(other => other == name) == 1 { return name }
  free = List.filled_by(names.size, i => "{name} ({i + 1})").filter(label => not names.has(label))
  free[names[at + 1..].count(older => older == name)]
}

test "worlds that share a name take its free numbers, oldest first" (worlds: List<Lookalike>) {
  names = worlds.map(world => Text(world.text))
  expect labels_for(names) == List.filled_by(names.size, at => plainly(names, at))
}

test "a name that looks like a label is skipped even when it's numbered itself" {
  expect labels_for(["Loop", "Loop (1)", "Loop (1)", "Loop"])
    == ["Loop (3)", "Loop (1) (2)", "Loop (1) (1)", "Loop (2)"]
}
