// Why the notebook's joins are true, and why a map of true joins is right.
part of evidence

proof fn the_signs_place_the_fields(outing: Outing, map: World) {
  require map.field_count() == outing.world.field_count()
  require every join: Join {
    if map.chart.lists(join) { is_true(join, outing) }
  }

  claim any placing: List<Pose> { is_drawn_as(outing.world, map.chart, placing) }

  (world, signs, count) = (outing.world, outing.signs, map.field_count())
  prove every edge: Edge {
    if edge.field < count { is_true(join_from(map, edge), outing) }
  } by {
    if edge.field < count {
      out = join_from(map, edge)
      back = join_from(map, out.to)
      prove map.chart.lists(out) or map.chart.lists(back)
    }
  }

  prove is_true(join_from(map, Edge { field: count - 1, side: :top }), outing)
  pigeonhole_in_range(signs, sign => Int(sign.field), 0, count)
  placing = List.filled_by(count, field => square_of(signs, field))
  prove every field in 0..count {
    square = placing[field]
    square.field < count and signs[square.field] == Pose { field, facing: square.facing }
  }

  prove every edge: Edge {
    if edge.field < count {
      passage = world.passage(edge)
      (here, there) = (placing[edge.field], placing[passage.to.field])
      map.chart.passage(here.draws(edge.side)) == Passage {
        to: there.draws(passage.to.side),
        is_twisted: passage.is_twisted != (here.facing.is_mirrored != there.facing.is_mirrored),
      }
    }
  } by {
    if edge.field < count {
      join = join_from(map, placing[edge.field].draws(edge.side))
      prove is_true(join, outing) and signs[join.from.field].edge_at(join.from.side) == edge
      prove placing[world.passage(edge).to.field].field == join.to.field
    }
  }

  prove is_drawn_as(world, map.chart, placing)
}

spec fn join_from(map: World, edge: Edge) -> Join {
  require edge.field < map.field_count()

  Join { from: edge, to: map.passage(edge).to, is_twisted: map.passage(edge).is_twisted }
}

// The square that has a field's letter, and how the field lies there.
spec fn square_of(signs: [Pose], field: Int) -> Pose {
  letter = signs.find_where(sign => sign.field == field) else return Pose {}
  Pose { field: Field.of(letter) else 0, facing: signs[letter].facing }
}

proof fn each_line_shows_a_true_join(outing: Outing, line: Int) {
  require 1 <= line < outing.notebook.size
  claim if join_between(outing.notebook[line - 1], outing.notebook[line]) is some(join) {
    is_true(join, outing)
  }
}
