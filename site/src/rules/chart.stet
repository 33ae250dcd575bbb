// A chart says which edges of some square fields are joined. The player's paper map is one, and so
// is the hidden truth.
import json { Json }
import ./facing { Side }

pub const max_fields = 4

pub type FieldCount = Int where 1 <= it <= max_fields
pub type Field = Int where 0 <= it < max_fields

pub data Edge { field: Field, side: Side }
Edge is Json

// Where an edge leads. Whoever crosses a twisted passage is mirrored.
pub data Passage { to: Edge, is_twisted: Bool }

// A pair of edges, written down once.
pub data Join { from: Edge, to: Edge, is_twisted: Bool = false }
Join is Json

// `links` holds the passages. Under any other name, Stet can't show that old saves read the same.
pub type Chart { pub readonly field_count: FieldCount, links: Map<Edge, Passage> }
  // An edge is joined to at most one other, which is joined back to it with the same twist.
  claim every edge, passage in @links {
    edge.field < @field_count
      and passage.to != edge
      and @links.get(passage.to) == Passage { to: edge, is_twisted: passage.is_twisted }
  }

pub fn Chart.new(field_count: FieldCount) -> Chart { Chart { field_count, links: Map() } }

// Later joins replace any earlier ones that share an edge with them.
pub fn Chart.of(field_count: FieldCount, joins: [Join]) -> Chart {
  claim result.field_count == field_count

  // Joins that were all taken from one chart don't replace each other, in whatever order they come.
  claim every source: Chart {
    if source.field_count == field_count and every join in joins { source.has(join) } {
      (every join in joins { result.has(join) })
        and every edge, passage in result.links { source.passage(edge) == passage }
    }
  }

  var chart = Chart(field_count)
  for join in joins { chart.join(join) }
  chart
}

pub fn Chart.passage(self, edge: Edge) -> Passage? { @links.get(edge) }

pub spec fn Chart.has(self, join: Join) -> Bool {
  @passage(join.from) == Passage { to: join.to, is_twisted: join.is_twisted }
}

pub fn Chart.can_join(self, join: Join) -> Bool {
  join.from != join.to and join.from.field < @field_count and join.to.field < @field_count
}

// Joins two edges, and frees whichever edges they were joined to before.
pub fn Chart.join(edit self, join: Join) {
  claim @field_count == old @field_count
  claim if @can_join(join) {
    @passage(join.from) == Passage { to: join.to, is_twisted: join.is_twisted }
  } else {
    identical(self, old self)
  }

  claim @is_after_joining(old self, join)

  if not @can_join(join) { return }
  @erase(join.from)
  @erase(join.to)
  @links[join.from] = Passage { to: join.to, is_twisted: join.is_twisted }
  @links[join.to] = Passage { to: join.from, is_twisted: join.is_twisted }
}

// The two edges are partners, their old partners are free, and nothing else has changed.
pub spec fn Chart.is_after_joining(self, before: Chart, join: Join) -> Bool {
  every edge: Edge {
    partner = before.passage(edge)?.to
    if not before.can_join(join) {
      @passage(edge) == before.passage(edge)
    } else if edge == join.from or edge == join.to {
      @has(join)
    } else if partner == join.from or partner == join.to {
      @passage(edge) is none
    } else {
      @passage(edge) == before.passage(edge)
    }
  }
}

// Frees an edge and its partner.
pub fn Chart.erase(edit self, edge: Edge) {
  claim @field_count == old @field_count
  claim @is_after_erasing(old self, edge)

  passage = @links.swap_remove(edge) else return
  _ = @links.swap_remove(passage.to)
}

pub spec fn Chart.is_after_erasing(self, before: Chart, erased: Edge) -> Bool {
  every edge: Edge {
    is_freed = edge == erased or before.passage(erased)?.to == edge
    if is_freed { @passage(edge) is none } else { @passage(edge) == before.passage(edge) }
  }
}

pub fn Chart.resized(self, field_count: FieldCount) -> Chart {
  claim result.field_count == field_count and result.is_after_resizing(self)

  links =
    @links.filter((edge, passage) => edge.field < field_count and passage.to.field < field_count)
  Chart { field_count, links }
}

// Just the joins that touched a lost square have gone.
pub spec fn Chart.is_after_resizing(self, before: Chart) -> Bool {
  every edge: Edge {
    is_lost =
      before.passage(edge) is some(passage) and max(edge.field, passage.to.field) >= @field_count
    if is_lost { @passage(edge) is none } else { @passage(edge) == before.passage(edge) }
  }
}

pub fn Chart.is_complete(self) -> Bool {
  claim result == every edge: Edge { edge.field >= @field_count or @passage(edge) is not none }

  edges(@field_count).all(edge => @links.has(edge))
}

// Each join is listed once, starting from the earlier of its two edges.
pub spec fn Chart.lists(self, join: Join) -> Bool {
  @has(join) and join.from.number() < join.to.number()
}

pub spec fn Chart.starts_a_join(self, edge: Edge) -> Bool {
  @passage(edge) is some(passage) and edge.number() < passage.to.number()
}

pub fn Chart.joins(self) -> List<Join> {
  claim every join: Join { result.has(join) == @lists(join) }
  claim result.size == edges(@field_count).count(edge => @starts_a_join(edge))

  edges(@field_count).filter_map(from => {
    passage = try @passage(from)
    if passage.to.number() < from.number() { return none }
    Join { from, to: passage.to, is_twisted: passage.is_twisted }
  })
}

// An edge's place in `edges`.
pub fn Edge.number(self) -> Int { @field * 4 + Int(@side) }

pub fn edges(field_count: FieldCount) -> List<Edge> {
  claim every edge: Edge { result.has(edge) == (edge.field < field_count) }
  claim result.size == field_count * 4 and every number, edge in result { edge.number() == number }

  List.filled_by(field_count * 4, number => Edge { field: number / 4, side: Side.all[number % 4] })
}
