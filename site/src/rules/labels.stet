// What the player's worlds are called in their list.

// Worlds that share a name are numbered from the oldest. The names are newest first, and so are
// their labels.
pub fn labels_for(names: [Text]) -> List<Text> {
  claim result.size == names.size

  // No two worlds have the same label.
  claim every newer in 0..names.size {
    every older in newer + 1..names.size { result[newer] != result[older] }
  }

  // No label is the name of a world that's called something else.
  claim every at in 0..names.size { result[at] == names[at] or not names.has(result[at]) }

  // A world goes by its bare name just when no other has it.
  claim every at in 0..names.size {
    (result[at] == names[at]) == (names.count(name => name == names[at]) == 1)
  }

  counts = tally(names)
  var labels = copy names, latest = Map<Text, Int>()
  for at, name in reverse names {
    invariant every _, number in latest { number >= 0 }
    invariant every other in 0..names.size {
      if other >= at and counts[names[other]] > 1 {
        not names.has(labels[other])
          and latest.has(names[other])
          and any number in 1..=latest[names[other]] {
            labels[other] == numbered(names[other], number)
          }
      } else {
        labels[other] == names[other]
      }
    }

    invariant every newer in at..names.size {
      every older in newer + 1..names.size { labels[newer] != labels[older] }
    }

    if counts[name] == 1 { continue }
    var number = (latest.get(name) else 0) + 1
    while counts.has(numbered(name, number)) { number += 1 }

    prove every other: Text {
      every its_number: Int {
        numbered(other, its_number) != numbered(name, number)
          or (other == name and its_number == number)
      }
    } by {
      each_label_is_read_one_way(other, its_number, name, number)
    }

    latest[name] = number
    labels[at] = numbered(name, number)
  }

  labels
}

fn numbered(name: Str, number: Int) -> Text { "{name} ({number})" }

// A label's number is what follows its last bracket.
proof fn splits_back(name: Str, number: Int) {
  claim numbered(name, number).cut_last('(') == ("{name} ", some("{number})"))
}

proof fn each_label_is_read_one_way(name: Str, number: Int, other: Str, its_number: Int) {
  claim if numbered(name, number) == numbered(other, its_number) {
    name == other and number == its_number
  }

  splits_back(name, number)

  // Both are cut at the same bracket, so their parts are the same.
  splits_back(other, its_number)
}

fn tally(names: [Text]) -> Map<Text, Int> {
  claim every name: Text {
    result.has(name) == names.has(name)
      and (result.get(name) else 0) == names.count(other => other == name)
  }

  var counts = Map<Text, Int>()
  for name in names { counts.get_or_insert(name, 0) += 1 }
  counts
}
