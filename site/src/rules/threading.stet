// The joins that are drawn on the map or on the board are its threads. A join keeps its place among
// them, and so its number and its color, when others are rubbed out.
import ./chart { Chart, Edge, FieldCount, Join }

pub fn chart_of(field_count: FieldCount, threads: [Join?]) -> Chart {
  Chart.of(field_count, threads.filter_map(thread => thread))
}

// The place in `threads` of the join that has this edge.
pub fn thread_at(threads: [Join?], edge: Edge) -> Int? {
  threads.find_where(thread => thread is some(join) and (join.from == edge or join.to == edge))
}

// Whether the threads that the player sees are just this map's joins.
pub spec fn show(threads: [Join?], map: Chart) -> Bool {
  every join: Join { threads.has(join) == map.lists(join) }
}

// `Progress` and `Board` each claim what this and `after_erasing` do to their own threads.
pub fn after_joining(field_count: FieldCount, before: [Join?], join: Join) -> List<Join?> {
  var map = chart_of(field_count, before)
  map.join(join)
  redrawn(before, map)
}

pub fn after_erasing(field_count: FieldCount, before: [Join?], edge: Edge) -> List<Join?> {
  var map = chart_of(field_count, before)
  map.erase(edge)
  redrawn(before, map)
}

// The threads for this map, with each join that was there before in its old place.
pub fn redrawn(before: [Join?], map: Chart) -> List<Join?> {
  claim show(result, map)
  claim every edge: Edge {
    chart_of(map.field_count, result).passage(edge) == map.passage(edge)
  }

  joins = map.joins()
  var threads = before.map(thread => {
    drawn = try thread
    joins.first_where(join => join.from == drawn.from and join.to == drawn.to)
  })

  for join in joins {
    invariant every thread in threads {
      if thread is some(drawn) { map.lists(drawn) }
    }

    if threads.has(join) { continue }
    if threads.find(none) is some(gap) { threads[gap] = join } else { threads.push(join) }
  }

  proof threads_give_the_map(threads, map)
  threads
}

proof fn threads_give_the_map(threads: [Join?], map: Chart) {
  require show(threads, map)
  claim every edge: Edge {
    chart_of(map.field_count, threads).passage(edge) == map.passage(edge)
  }

  drawn = threads.filter_map(thread => thread)
  prove every join in drawn { chart_of(map.field_count, threads).has(join) }
  prove every edge: Edge {
    chart_of(map.field_count, threads).passage(edge) == map.passage(edge)
  } by {
    if map.passage(edge) is some(passage) {
      out = Join { from: edge, to: passage.to, is_twisted: passage.is_twisted }
      back = Join { from: passage.to, to: edge, is_twisted: passage.is_twisted }
      prove map.lists(out) or map.lists(back)
      prove drawn.has(out) or drawn.has(back)
    }
  }
}
