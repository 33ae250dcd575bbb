// Why a world in which no walk mirrors you has two sides.
part of surface

// The faces that can be walked to are connected to no others.
proof fn unmirrored_worlds_have_two_sides(world: World, routes: Map<Pose, List<Side>>) {
  require routes.has(Pose {})
  require every pose, _ in routes {
    world.is_explored(pose, routes) and not pose.is_home_mirrored()
  }

  claim is_two_sided(world)

  labels = List.filled_by(world.field_count() * 2, number => Int(is_reached(routes, number)))
  prove every edge: Edge {
    every is_back: Bool {
      if edge.field < world.field_count() {
        (here, there) = faces_across(world, edge, is_back)
        is_reached(routes, here) == is_reached(routes, there)
      }
    }
  } by {
    if edge.field < world.field_count() {
      passage = world.passage(edge)

      // A join can be crossed either way.
      reaching_crosses(world, routes, edge, is_back)
      reaching_crosses(world, routes, passage.to, is_back != passage.is_twisted)
    }
  }

  prove agree_across_joins(world, labels)
  prove labels[0] == 1 and labels[1] == 0
}

spec fn is_reached(routes: Map<Pose, List<Side>>, number: Int) -> Bool {
  any pose, _ in routes { face(pose.field, pose.facing.is_mirrored) == number }
}

proof fn reaching_crosses(world: World, routes: Map<Pose, List<Side>>, edge: Edge, is_back: Bool) {
  require edge.field < world.field_count()
    and every pose, _ in routes { world.is_explored(pose, routes) }

  spec faces = faces_across(world, edge, is_back)
  claim if is_reached(routes, faces.0) { is_reached(routes, faces.1) }

  prove every pose, _ in routes {
    if pose.field == edge.field and pose.facing.is_mirrored == is_back {
      next = world.cross(pose, pose.facing.shows(edge.side))
      routes.has(next) and face(next.field, next.facing.is_mirrored) == faces.1
    }
  }
}
