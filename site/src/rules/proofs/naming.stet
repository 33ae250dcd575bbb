// Why every connected world is one of the surfaces.
//
// The world is sewn up one join at a time. Until its turn comes, an edge is stitched to itself, so
// corners always make closed *loops*: at first the rim of each field, and in the end the posts. A
// *sheet* is some faces that are connected, so a piece of the world has as many as it has sides.
part of surface

spec fn tips(fields: FieldCount) -> [Tip] {
  opaque

  claim every tip: Tip { result.has(tip) == (tip.edge.field < fields) }

  edges(fields).flat_map(edge => [Tip { edge, is_end: false }, Tip { edge, is_end: true }])
}

// What a tip is stitched to, once the edges that are numbered below `sewn` have had their turn.
spec fn partner(world: World, sewn: Int, tip: Tip) -> Tip {
  across = tip.across(world)
  if tip.edge.number() < sewn or across.edge.number() < sewn { across } else { tip.other_end() }
}

spec fn stage(world: World, sewn: Int) -> [Stitch] {
  tips(world.field_count()).map(tip => Stitch { from: tip, to: partner(world, sewn, tip) })
}

proof fn a_stage_has_each_tip(world: World, sewn: Int) {
  claim every stitch: Stitch {
    stage(world, sewn).has(stitch)
      == (stitch.from.edge.field < world.field_count()
        and stitch.to == partner(world, sewn, stitch.from))
  }

  claim are_within(world.field_count(), stage(world, sewn))
}

proof fn a_stage_lies_flat(world: World, sewn: Int, tip: Tip) {
  require tip.edge.field < world.field_count()
  claim lie_flat(face_pairs(stage(world, sewn)), tip, partner(world, sewn, tip))
  claim share_a_fan(stage(world, sewn), tip, partner(world, sewn, tip))

  other = partner(world, sewn, tip)
  stitches_hold(stage(world, sewn), Stitch { from: tip, to: other })
  stitches_hold(stage(world, sewn), Stitch { from: tip.other_end(), to: other.other_end() })
}

// An edge's turn changes only its own stitches and its partner's.
proof fn a_turn_sews_one_join(world: World, edge: Edge, tip: Tip) {
  require edge.field < world.field_count() and tip.edge.field < world.field_count()

  spec before = partner(world, edge.number(), tip)
  spec after = partner(world, edge.number() + 1, tip)
  spec far = world.passage(edge).to
  claim if world.chart.starts_a_join(edge) and (tip.edge == edge or tip.edge == far) {
    before == tip.other_end() and after == tip.across(world)
  } else {
    before == after
      and (not world.chart.starts_a_join(edge) or (before.edge != edge and before.edge != far))
  }
}

proof fn a_join_adds_at_most_one(world: World, edge: Edge) {
  require edge.field < world.field_count() and world.chart.starts_a_join(edge)

  spec fields = world.field_count()
  spec before = stage(world, edge.number())
  spec after = stage(world, edge.number() + 1)
  spec gained = loop_count(fields, after) - loop_count(fields, before)
  claim gained + sheet_count(fields, before) - sheet_count(fields, after) <= 1
  claim has_a_one_sided_piece(fields, after)
    or (gained.abs() == 1 and not has_a_one_sided_piece(fields, before))

  sewn = edge.number()
  far = world.passage(edge).to
  a = Tip { edge, is_end: false }
  c = a.across(world).other_end()
  rest = before.filter(stitch => stitch.from.edge != edge and stitch.from.edge != far)
  a_stage_has_each_tip(world, sewn)
  a_stage_has_each_tip(world, sewn + 1)
  unpicking_frees_two_edges(world, edge, rest)
  prove every stitch: Stitch {
    before.has(stitch)
        == (rest.has(stitch) or is_one_of(stitch, a, a.other_end(), c, c.other_end()))
      and after.has(stitch)
        == (rest.has(stitch) or is_one_of(stitch, a, c.other_end(), a.other_end(), c))
  } by {
    if stitch.from.edge.field < fields { a_turn_sews_one_join(world, edge, stitch.from) }
  }

  prove every stitch in rest { lie_flat(face_pairs(before), stitch.from, stitch.to) } by {
    a_stage_lies_flat(world, sewn, stitch.from)
  }

  a_seam_adds_at_most_one(fields, rest, before, after, a, c)
}

proof fn unpicking_frees_two_edges(world: World, edge: Edge, rest: [Stitch]) {
  require edge.field < world.field_count() and world.chart.starts_a_join(edge)

  spec fields = world.field_count()
  spec far = world.passage(edge).to

  require every stitch: Stitch {
    rest.has(stitch)
      == (stitch.from.edge.field < fields
        and stitch.from.edge != edge
        and stitch.from.edge != far
        and stitch.to == partner(world, edge.number(), stitch.from))
  }

  claim are_neat(fields, rest)
  claim every tip: Tip {
    is_loose(fields, rest, tip) == (tip.edge == edge or tip.edge == far)
  }

  sewn = edge.number()
  prove every stitch in rest {
    stitch.from != stitch.to
      and stitch.to.edge.field < fields
      and stitch.to.edge != edge
      and stitch.to.edge != far
      and partner(world, sewn, stitch.from) == stitch.to
      and partner(world, sewn, stitch.to) == stitch.from
  }

  prove every tip: Tip {
    is_loose(fields, rest, tip) == (tip.edge == edge or tip.edge == far)
  } by {
    if tip.edge.field < fields and tip.edge != edge and tip.edge != far {
      prove rest.has(Stitch { from: tip, to: partner(world, sewn, tip) })
    }
  }
}

// Before anything is sewn, each field has one rim and two sides.
proof fn loose_fields(world: World) {
  spec fields = world.field_count()
  claim loop_count(fields, stage(world, 0)) == fields
    and sheet_count(fields, stage(world, 0)) == fields * 2

  start = stage(world, 0)
  pairs_are_in_range(fields, start)
  prove every stitch in start { stitch.to == stitch.from.other_end() }
  prove every corner in 0..fields * 4 {
    counting.are_together(corner_pairs(start), corner, corner / 4 * 4)
  } by {
    field = Field(corner / 4)
    a_stage_lies_flat(world, 0, Tip { edge: Edge { field, side: :right }, is_end: true })
    a_stage_lies_flat(world, 0, Tip { edge: Edge { field, side: :bottom }, is_end: true })
    a_stage_lies_flat(world, 0, Tip { edge: Edge { field, side: :left }, is_end: true })
  }

  prove every field in 0..fields { field * 4 / 4 == field and 0 <= field * 4 < fields * 4 }
  counting.labels_count_the_groups(fields * 4, corner_pairs(start), corner => corner / 4, fields)
  counting.labels_count_the_groups(fields * 2, face_pairs(start), number => number, fields * 2)
}

// Euler's bound and its parity hold at every stage.
proof fn sewing_keeps_the_bound(world: World, sewn: Int) {
  require 0 <= sewn <= world.field_count() * 4

  spec fields = world.field_count()
  spec loops = loop_count(fields, stage(world, sewn))
  spec joins = edges(fields)[..sewn].count(edge => world.chart.starts_a_join(edge))
  claim loops - joins + fields <= sheet_count(fields, stage(world, sewn))
  claim (loops + joins + fields) % 2 == 0 or has_a_one_sided_piece(fields, stage(world, sewn))

  if sewn == 0 {
    loose_fields(world)
  } else {
    edge = edges(fields)[sewn - 1]
    sewing_keeps_the_bound(world, sewn - 1)
    if world.chart.starts_a_join(edge) {
      a_join_adds_at_most_one(world, edge)
    } else {
      prove stage(world, sewn) == stage(world, sewn - 1)
    }
  }
}

spec fn sewn_up(world: World) -> [Stitch] { stage(world, world.field_count() * 4) }

proof fn the_last_loops_are_the_posts(world: World, numbered: [Int], count: Int) {
  require are_the_posts(world, numbered)
    and every post: Int { numbered.has(post) == (0 <= post < count) }
  require 0 <= count <= 16
  claim loop_count(world.field_count(), sewn_up(world)) == count

  size = world.field_count() * 4
  pairs = corner_pairs(sewn_up(world))
  pairs_are_in_range(world.field_count(), sewn_up(world))
  heads = List.filled_by(size, corner => counting.head(pairs, corner))
  prove every tip: Tip {
    if tip.edge.field < world.field_count() { agree_at(world, heads, tip) }
  } by {
    a_stage_lies_flat(world, size, tip)
  }

  walking_passes_every_tip(world, heads)
  walking_passes_every_tip(world, numbered)
  prove every stitch in sewn_up(world) {
    agree_at(world, numbered, stitch.from) and stitch.to == stitch.from.across(world)
  }

  counting.labels_count_the_groups(size, pairs, corner => numbered.get(corner) else 0, count)
}

// A walk stays on the sheet that it began on, with the village's other sheet beneath it.
proof fn a_walk_keeps_to_its_sheet(world: World, steps: [Side]) {
  spec end = world.walk(Pose {}, steps)
  spec faces = face_pairs(sewn_up(world))
  claim counting.are_together(faces, face(end.field, end.facing.is_mirrored), 0)
  claim counting.are_together(faces, face(end.field, not end.facing.is_mirrored), 1)

  if steps.last() is some(last) {
    earlier = steps[..steps.size - 1]
    a_walk_keeps_to_its_sheet(world, earlier)
    a_stage_lies_flat(world, world.field_count() * 4, tip_ahead(world.walk(Pose {}, earlier), last))
  }
}

proof fn the_last_sheets_are_the_sides(world: World, sheets: [Int]) {
  require world.can_be_toured() and are_the_sheets(world, sheets)

  spec fields = world.field_count()
  claim if sheets[0] != sheets[1] {
    sheet_count(fields, sewn_up(world)) <= 2 and not has_a_one_sided_piece(fields, sewn_up(world))
  } else {
    sheet_count(fields, sewn_up(world)) <= 1
  }

  faces = face_pairs(sewn_up(world))
  pairs_are_in_range(fields, sewn_up(world))
  prove every steps: List<Side> { is_on_both_sheets(faces, world.walk(Pose {}, steps).field) } by {
    a_walk_keeps_to_its_sheet(world, steps)
  }

  prove every field in 0..fields { is_on_both_sheets(faces, field) }
  prove every number in 0..fields * 2 {
    counting.are_together(faces, 0, number) or counting.are_together(faces, 1, number)
  }

  if sheets[0] != sheets[1] {
    counting.members_outnumber_groups(fields * 2, faces, [0, 1])
    prove every stitch in sewn_up(world) {
      sheets[stitch.from.face()] == sheets[stitch.to.other_end().face()]
    } by {
      prove faces_across(world, stitch.from.edge, stitch.from.is_end)
        == (stitch.from.face(), stitch.to.other_end().face())
    }

    counting.a_group_shares_its_label(faces, number => sheets.get(number) else 0, 0)
    counting.a_group_shares_its_label(faces, number => sheets.get(number) else 0, 1)
  } else {
    heads = List.filled_by(fields * 2, number => counting.head(faces, number))
    prove every edge: Edge {
      every is_back: Bool {
        if edge.field < fields {
          (here, there) = faces_across(world, edge, is_back)
          counting.are_together(faces, here, there)
        }
      }
    } by {
      if edge.field < fields {
        a_stage_lies_flat(world, fields * 4, Tip { edge, is_end: is_back })
      }
    }

    prove every number in 0..fields * 2 { 0 <= heads[number] < fields * 2 } by {
      counting.a_head_is_in_its_group(fields * 2, faces, number)
    }

    prove agree_across_joins(world, heads)
    counting.members_outnumber_groups(fields * 2, faces, [0])
  }
}

spec fn is_on_both_sheets(faces: [(Int, Int)], field: Int) -> Bool {
  (front, back) = (field * 2, field * 2 + 1)
  (counting.are_together(faces, front, 0) and counting.are_together(faces, back, 1))
    or (counting.are_together(faces, front, 1) and counting.are_together(faces, back, 0))
}

proof fn the_count_is_one_of_a_few(world: World) {
  require world.can_be_toured()

  spec euler = euler_number(world)
  claim if is_two_sided(world) { euler == 2 or euler == 0 or euler == -2 } else { -3 <= euler <= 1 }

  sewing_keeps_the_bound(world, world.field_count() * 4)
  the_last_loops_are_the_posts(world, posts(world), post_count(world))
  the_last_sheets_are_the_sides(world, face_leaders(world))
}
