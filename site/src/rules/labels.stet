// What the player's worlds are called in their list.

// The names are newest first, and so are their labels.
pub fn labels_for(names: [Text]) -> List<Text> {
  claim result.size == names.size

  // No two worlds have the same label.
  claim every newer in 0..names.size {
    every older in newer + 1..names.size { result[newer] != result[older] }
  }

  // No label is the name of a world that's called something else.
  claim every at in 0..names.size { result[at] == names[at] or not names.has(result[at]) }

  copy names
}
