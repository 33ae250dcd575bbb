// What sewing up one join does to the number of posts.
//
// A *stitch* ties two tips together. Corners that are stitched to each other make a fan, which
// either closes up into a post or has a loose tip at each end.
part of surface

data Stitch { from: Tip, to: Tip }

spec fn Tip.other_end(self) -> Tip { Tip { edge: @edge, is_end: not @is_end } }

// The other tip at the same corner.
spec fn Tip.neighbor(self) -> Tip {
  side = if @is_end { @edge.side.clockwise() } else { @edge.side.anticlockwise() }
  Tip { edge: Edge { field: @edge.field, side }, is_end: not @is_end }
}

// An edge runs from its start to its end on a field's front, and the other way on its back.
spec fn Tip.face(self) -> Int { face(@edge.field, @is_end) }

spec fn corner_pairs(stitches: [Stitch]) -> [(Int, Int)] {
  stitches.map(stitch => (stitch.from.corner(), stitch.to.corner()))
}

spec fn face_pairs(stitches: [Stitch]) -> [(Int, Int)] {
  stitches.map(stitch => (stitch.from.face(), stitch.to.other_end().face()))
}

spec fn Stitch.has(self, tip: Tip) -> Bool { @from == tip or @to == tip }

// No tip is tied to itself, or to two others.
spec fn are_neat(fields: Int, stitches: [Stitch]) -> Bool {
  every one in stitches {
    one.from != one.to
      and one.from.edge.field < fields
      and one.to.edge.field < fields
      and every other in stitches { one.has(other.from) == one.has(other.to) }
  }
}

spec fn is_loose(fields: Int, stitches: [Stitch], tip: Tip) -> Bool {
  tip.edge.field < fields and every stitch in stitches { not stitch.has(tip) }
}

// The loose tip at the other end of this one's fan.
spec fn far_tip(stitches: [Stitch], tip: Tip) -> Tip {
  last = stitches.last() else return tip.neighbor()
  earlier = stitches[..stitches.size - 1]
  far = far_tip(earlier, tip)
  if far == last.from {
    far_tip(earlier, last.to)
  } else if far == last.to {
    far_tip(earlier, last.from)
  } else {
    far
  }
}

spec fn share_a_fan(stitches: [Stitch], one: Tip, other: Tip) -> Bool {
  counting.are_together(corner_pairs(stitches), one.corner(), other.corner())
}

// Whether `faces` connects the fields of two tips as a stitch between them would.
spec fn lie_flat(faces: [(Int, Int)], one: Tip, other: Tip) -> Bool {
  counting.are_together(faces, one.face(), other.other_end().face())
    and counting.are_together(faces, one.other_end().face(), other.face())
}

proof fn a_fan_has_two_ends(fields: Int, stitches: [Stitch], faces: [(Int, Int)], tip: Tip) {
  require are_neat(fields, stitches) and is_loose(fields, stitches, tip)
  require every stitch in stitches { lie_flat(faces, stitch.from, stitch.to) }

  spec far = far_tip(stitches, tip)
  claim far != tip and is_loose(fields, stitches, far) and lie_flat(faces, tip, far)
  claim every other: Tip {
    if is_loose(fields, stitches, other) {
      share_a_fan(stitches, tip, other) == (other == tip or other == far)
    }
  }

  if stitches.last() is some(last) {
    earlier = stitches[..stitches.size - 1]
    prove corner_pairs(stitches)[..stitches.size - 1] == corner_pairs(earlier)
    prove every other: Tip {
      is_loose(fields, stitches, other)
        == (is_loose(fields, earlier, other) and not last.has(other))
    }

    a_fan_has_two_ends(fields, earlier, faces, tip)
    if earlier.any(stitch => stitch.has(last.from) or stitch.has(last.to)) {
      counting.pairs_are_together(corner_pairs(earlier))
    } else {
      a_fan_has_two_ends(fields, earlier, faces, last.from)
      a_fan_has_two_ends(fields, earlier, faces, last.to)
    }
  }
}

// Whether `all` is `rest` with two more stitches, each in both directions.
spec fn adds_two(rest: [Stitch], all: [Stitch], a: Tip, b: Tip, c: Tip, d: Tip) -> Bool {
  every stitch: Stitch {
    all.has(stitch) == (rest.has(stitch) or is_one_of(stitch, a, b, c, d))
  }
}

spec fn is_one_of(stitch: Stitch, a: Tip, b: Tip, c: Tip, d: Tip) -> Bool {
  stitch == Stitch { from: a, to: b }
    or stitch == Stitch { from: b, to: a }
    or stitch == Stitch { from: c, to: d }
    or stitch == Stitch { from: d, to: c }
}

spec fn loop_count(fields: Int, stitches: [Stitch]) -> Int {
  counting.group_count(fields * 4, corner_pairs(stitches))
}

spec fn sheet_count(fields: Int, stitches: [Stitch]) -> Int {
  counting.group_count(fields * 2, face_pairs(stitches))
}

spec fn are_within(fields: Int, stitches: [Stitch]) -> Bool {
  fields >= 0 and every stitch in stitches {
    stitch.from.edge.field < fields and stitch.to.edge.field < fields
  }
}

proof fn pairs_are_in_range(fields: Int, stitches: [Stitch]) {
  require are_within(fields, stitches)
  claim counting.are_below(fields * 4, corner_pairs(stitches))
  claim counting.are_below(fields * 2, face_pairs(stitches))
}

proof fn stitches_hold(stitches: [Stitch], stitch: Stitch) {
  require stitches.has(stitch)
  claim corner_pairs(stitches).has((stitch.from.corner(), stitch.to.corner()))
  claim face_pairs(stitches).has((stitch.from.face(), stitch.to.other_end().face()))
  claim share_a_fan(stitches, stitch.from, stitch.to)
  claim counting.are_together(
    face_pairs(stitches),
    stitch.from.face(),
    stitch.to.other_end().face(),
  )

  counting.pairs_are_together(corner_pairs(stitches))
  counting.pairs_are_together(face_pairs(stitches))
}

proof fn two_stitches_join_fans(
  fields: Int,
  rest: [Stitch],
  all: [Stitch],
  a: Tip,
  b: Tip,
  c: Tip,
  d: Tip,
) {
  require are_within(fields, all) and adds_two(rest, all, a, b, c, d)
  claim loop_count(fields, all)
    == loop_count(fields, rest)
      - Int(not share_a_fan(rest, a, b))
      - Int(
        not (share_a_fan(rest, c, d)
          or (share_a_fan(rest, c, a) and share_a_fan(rest, d, b))
          or (share_a_fan(rest, c, b) and share_a_fan(rest, d, a)))
      )

  prove every stitch in rest {
    all.has(stitch)
      and share_a_fan(all, stitch.from, stitch.to)
      and share_a_fan(rest, stitch.from, stitch.to)
  } by {
    stitches_hold(all, stitch)
    stitches_hold(rest, stitch)
  }

  pairs_are_in_range(fields, rest)
  pairs_are_in_range(fields, all)
  stitches_hold(all, Stitch { from: a, to: b })
  stitches_hold(all, Stitch { from: c, to: d })
  counting.two_new_pairs(
    fields * 4,
    corner_pairs(rest),
    corner_pairs(all),
    (a.corner(), b.corner()),
    (c.corner(), d.corner()),
  )
}

// `before` has each of two edges stitched to itself, and `after` has them stitched to each other.
spec fn sews(rest: [Stitch], before: [Stitch], after: [Stitch], a: Tip, c: Tip) -> Bool {
  adds_two(rest, before, a, a.other_end(), c, c.other_end())
    and adds_two(rest, after, a, c.other_end(), a.other_end(), c)
}

proof fn a_seam_joins_sheets(
  fields: Int,
  rest: [Stitch],
  before: [Stitch],
  after: [Stitch],
  a: Tip,
  c: Tip,
) {
  require are_within(fields, before)
    and are_within(fields, after)
    and sews(rest, before, after, a, c)

  spec faces = face_pairs(before)
  spec p = counting.head(faces, a.face())
  spec q = counting.head(faces, c.face())
  spec r = counting.head(faces, a.other_end().face())
  spec s = counting.head(faces, c.other_end().face())
  claim counting.are_kept_by(faces, face_pairs(after))
  claim counting.are_together(face_pairs(after), a.face(), c.face())
  claim sheet_count(fields, after)
    == sheet_count(fields, before)
      - Int(p != q)
      - Int(not (r == s or (r == p and s == q) or (r == q and s == p)))

  prove every stitch in before {
    counting.are_together(face_pairs(after), stitch.from.face(), stitch.to.other_end().face())
  } by {
    if rest.has(stitch) { stitches_hold(after, stitch) }
  }

  prove every stitch in rest {
    counting.are_together(faces, stitch.from.face(), stitch.to.other_end().face())
  } by {
    stitches_hold(before, stitch)
  }

  pairs_are_in_range(fields, before)
  pairs_are_in_range(fields, after)
  stitches_hold(after, Stitch { from: a, to: c.other_end() })
  stitches_hold(after, Stitch { from: a.other_end(), to: c })
  counting.two_new_pairs(
    fields * 2,
    faces,
    face_pairs(after),
    (a.face(), c.face()),
    (a.other_end().face(), c.other_end().face()),
  )
}

spec fn has_a_one_sided_piece(fields: Int, stitches: [Stitch]) -> Bool {
  any field in 0..fields {
    counting.are_together(face_pairs(stitches), field * 2, field * 2 + 1)
  }
}

// With two edges unpicked, there are four loose tips, at the ends of two fans. So sewing those
// edges together does one of three things, by which tip shares a fan with `a`:
// - It merges two loops, and joins at most two pairs of sheets.
// - It splits a loop, and joins no sheets.
// - It leaves as many loops, and joins a field's front to its back.
proof fn a_seam_adds_at_most_one(
  fields: Int,
  rest: [Stitch],
  before: [Stitch],
  after: [Stitch],
  a: Tip,
  c: Tip,
) {
  require are_within(fields, before)
    and are_within(fields, after)
    and sews(rest, before, after, a, c)
  require a.edge != c.edge and are_neat(fields, rest)
  require every tip: Tip {
    is_loose(fields, rest, tip) == (tip.edge == a.edge or tip.edge == c.edge)
  }

  require every stitch in rest { lie_flat(face_pairs(before), stitch.from, stitch.to) }

  spec gained = loop_count(fields, after) - loop_count(fields, before)
  claim gained + sheet_count(fields, before) - sheet_count(fields, after) <= 1
  claim has_a_one_sided_piece(fields, after)
    or (gained.abs() == 1 and not has_a_one_sided_piece(fields, before))

  (b, d) = (a.other_end(), c.other_end())
  (faces, joined) = (face_pairs(before), face_pairs(after))
  a_fan_has_two_ends(fields, rest, faces, a)
  two_stitches_join_fans(fields, rest, before, a, b, c, d)
  two_stitches_join_fans(fields, rest, after, a, d, b, c)
  a_seam_joins_sheets(fields, rest, before, after, a, c)

  far = far_tip(rest, a)
  if far == b {
    // Two loops merge.
    prove gained == -1
  } else if far == d {
    // One loop splits.
    prove gained == 1
  } else {
    // One loop is rejoined with a twist.
    prove far == c and gained == 0
    counting.they_stay_together(faces, joined, b.face(), c.face())
    prove counting.are_together(joined, a.edge.field * 2, a.edge.field * 2 + 1)
  }
}
