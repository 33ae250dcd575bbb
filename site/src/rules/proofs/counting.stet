// How many groups some pairs make, and how that changes as pairs are added. Only proofs use this.

// One member of a number's group, which is the same for all of them.
pub spec fn head(pairs: [(Int, Int)], number: Int) -> Int {
  last = pairs.last() else return number
  earlier = pairs[..pairs.size - 1]
  if head(earlier, number) == head(earlier, last.1) {
    head(earlier, last.0)
  } else {
    head(earlier, number)
  }
}

pub spec fn are_together(pairs: [(Int, Int)], a: Int, b: Int) -> Bool {
  head(pairs, a) == head(pairs, b)
}

spec fn heads_of(size: Int, pairs: [(Int, Int)]) -> [Int] {
  range_list(0, size).filter(number => head(pairs, number) == number)
}

pub spec fn group_count(size: Int, pairs: [(Int, Int)]) -> Int { heads_of(size, pairs).size }

pub spec fn are_below(size: Int, pairs: [(Int, Int)]) -> Bool {
  size >= 0 and every pair in pairs { 0 <= pair.0 < size and 0 <= pair.1 < size }
}

// Whether `coarser` puts together all that `pairs` does.
pub spec fn are_kept_by(pairs: [(Int, Int)], coarser: [(Int, Int)]) -> Bool {
  every pair in pairs { are_together(coarser, pair.0, pair.1) }
}

pub proof fn pairs_are_together(pairs: [(Int, Int)]) {
  claim are_kept_by(pairs, pairs)

  if pairs.size > 0 { pairs_are_together(pairs[..pairs.size - 1]) }
}

pub proof fn a_group_shares_its_label(pairs: [(Int, Int)], label: fn(Int) -> Int, number: Int) {
  require every pair in pairs { label(pair.0) == label(pair.1) }
  claim label(head(pairs, number)) == label(number)

  if pairs.last() is some(last) {
    earlier = pairs[..pairs.size - 1]
    a_group_shares_its_label(earlier, label, number)
    a_group_shares_its_label(earlier, label, last.0)
    a_group_shares_its_label(earlier, label, last.1)
  }
}

pub proof fn they_stay_together(pairs: [(Int, Int)], coarser: [(Int, Int)], a: Int, b: Int) {
  require are_kept_by(pairs, coarser)
  claim if are_together(pairs, a, b) { are_together(coarser, a, b) }
}

pub proof fn a_head_is_in_its_group(size: Int, pairs: [(Int, Int)], number: Int) {
  require are_below(size, pairs) and 0 <= number < size
  claim 0 <= head(pairs, number) < size and are_together(pairs, head(pairs, number), number)
  claim heads_of(size, pairs).has(head(pairs, number))

  a_head_is_below(size, pairs, number)
  prove range_list(0, size)[head(pairs, number)] == head(pairs, number)
}

proof fn a_head_is_below(size: Int, pairs: [(Int, Int)], number: Int) {
  require are_below(size, pairs) and 0 <= number < size
  claim 0 <= head(pairs, number) < size

  if pairs.last() is some(last) {
    a_head_is_below(size, pairs[..pairs.size - 1], number)
    a_head_is_below(size, pairs[..pairs.size - 1], last.0)
  }
}

pub proof fn a_new_pair_merges_two_groups(size: Int, pairs: [(Int, Int)], a: Int, b: Int) {
  require are_below(size, pairs) and 0 <= a < size and 0 <= b < size
  claim group_count(size, pairs + [(a, b)])
    == group_count(size, pairs) - Int(not are_together(pairs, a, b))

  more = pairs + [(a, b)]
  a_head_is_in_its_group(size, pairs, a)
  a_head_is_in_its_group(size, pairs, b)
  count_differs_at(
    range_list(0, size),
    head(pairs, b),
    number => head(more, number) == number,
    number => head(pairs, number) == number,
  )
}

// There are no more groups than there are numbers in a list that has a member of each.
pub proof fn members_outnumber_groups(size: Int, pairs: [(Int, Int)], members: [Int]) {
  require every number in 0..size {
    any member in members { are_together(pairs, member, number) }
  }

  claim group_count(size, pairs) <= members.size

  heads = heads_of(size, pairs)
  pigeonhole(heads, number => number, members.map(member => head(pairs, member)))
}

pub proof fn more_pairs_make_fewer_groups(size: Int, pairs: [(Int, Int)], coarser: [(Int, Int)]) {
  require are_below(size, pairs) and are_kept_by(pairs, coarser)
  claim group_count(size, coarser) <= group_count(size, pairs)

  heads = heads_of(size, pairs)
  prove every number in 0..size {
    heads.has(head(pairs, number)) and are_together(coarser, head(pairs, number), number)
  } by {
    a_head_is_in_its_group(size, pairs, number)
    they_stay_together(pairs, coarser, head(pairs, number), number)
  }

  members_outnumber_groups(size, coarser, heads)
}

// If the groups are labeled from 0 up to `count`, that's how many there are.
pub proof fn labels_count_the_groups(
  size: Int,
  pairs: [(Int, Int)],
  label: fn(Int) -> Int,
  count: Int,
) {
  require are_below(size, pairs) and count >= 0
  require every pair in pairs { label(pair.0) == label(pair.1) }
  require every a in 0..size {
    every b in 0..size { label(a) != label(b) or are_together(pairs, a, b) }
  }

  require every number in 0..size { 0 <= label(number) < count }
  require every used in 0..count {
    any number in 0..size { label(number) == used }
  }

  claim group_count(size, pairs) == count

  heads = heads_of(size, pairs)
  pigeonhole_in_range(heads, label, 0, count)
  prove every number in 0..size { heads.map(label).has(label(number)) } by {
    a_head_is_in_its_group(size, pairs, number)
    a_group_shares_its_label(pairs, label, number)
  }

  pigeonhole(range_list(0, count), used => used, heads.map(label))
}

// `all` is `rest` with two more pairs, in any order and perhaps repeated.
pub proof fn two_new_pairs(
  size: Int,
  rest: [(Int, Int)],
  all: [(Int, Int)],
  one: (Int, Int),
  other: (Int, Int),
) {
  require are_below(size, rest) and are_below(size, all) and are_kept_by(rest, all)
  require all.has(one) and all.has(other)
  require every pair in all {
    are_together(rest, pair.0, pair.1)
      or pair == one
      or pair == other
      or (pair.1, pair.0) == one
      or (pair.1, pair.0) == other
  }

  spec a = head(rest, one.0)
  spec b = head(rest, one.1)
  spec c = head(rest, other.0)
  spec d = head(rest, other.1)
  claim group_count(size, all)
    == group_count(size, rest)
      - Int(a != b)
      - Int(not (c == d or (c == a and d == b) or (c == b and d == a)))

  more = rest + [one]
  most = more + [other]
  prove more[..more.size - 1] == rest and most[..most.size - 1] == more
  a_new_pair_merges_two_groups(size, rest, one.0, one.1)
  a_new_pair_merges_two_groups(size, more, other.0, other.1)
  pairs_are_together(all)
  more_pairs_make_fewer_groups(size, most, all)
  more_pairs_make_fewer_groups(size, all, most)
}
