// Sorts the numbers below `size` into groups, so that each pair ends up together. The result gives
// each number's leader, which is one member of its group.
pub fn leaders(size: Size, pairs: [(Int, Int)]) -> List<Int> {
  require every pair in pairs { 0 <= pair.0 < size and 0 <= pair.1 < size }
  claim result.size == size
    and every leader in result { 0 <= leader < size and result[leader] == leader }
  claim keeps_together(result, pairs)

  // Nothing is grouped needlessly. Any other labels that keep the pairs together also give every
  // number the same label as its leader.
  claim every labels: List<Int> {
    if labels.size == size and keeps_together(labels, pairs) {
      every i in 0..size { labels[result[i]] == labels[i] }
    }
  }

  var found = List.filled_by(size, i => i)
  for pair in pairs {
    (kept, merged) = (found[pair.0], found[pair.1])
    found = found.map(leader => if leader == merged { kept } else { leader })
  }

  found
}

pub spec fn keeps_together(labels: [Int], pairs: [(Int, Int)]) -> Bool {
  every pair in pairs { labels.get(pair.0) == labels.get(pair.1) }
}
