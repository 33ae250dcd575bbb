// A chart says which edges of some square fields are joined. The player's paper map is one, and so
// is the hidden truth.
import json { Json }
import ./facing { Side }

pub const max_fields = 4

pub type FieldCount = Int where 1 <= it <= max_fields
pub type Field = Int where 0 <= it < max_fields

pub data Edge { field: Field, side: Side }
Edge is Json

// Where an edge leads. Whoever crosses a twisted link is mirrored.
pub data Link { to: Edge, is_twisted: Bool }

// A pair of edges, written down once.
pub data Join { from: Edge, to: Edge, is_twisted: Bool = false }
Join is Json

pub type Chart { pub readonly field_count: FieldCount, links: Map<Edge, Link> }
  // An edge is joined to at most one other, which is joined back to it with the same twist.
  claim every edge, link in @links {
    edge.field < @field_count
      and link.to != edge
      and @links.get(link.to) == Link { to: edge, is_twisted: link.is_twisted }
  }

pub fn Chart.new(field_count: FieldCount) -> Chart { Chart { field_count, links: Map() } }

// Later joins replace any earlier ones that share an edge with them.
pub fn Chart.of(field_count: FieldCount, joins: [Join]) -> Chart {
  claim result.field_count == field_count

  // Joins that were all taken from one chart don't replace each other, in whatever order they come.
  claim every source: Chart {
    if source.field_count == field_count and every join in joins { source.has(join) } {
      (every join in joins { result.has(join) })
        and every edge, link in result.links { source.link(edge) == link }
    }
  }

  var chart = Chart(field_count)
  for join in joins { chart.join(join) }
  chart
}

pub fn Chart.link(self, edge: Edge) -> Link? { @links.get(edge) }

pub spec fn Chart.has(self, join: Join) -> Bool {
  @link(join.from) == Link { to: join.to, is_twisted: join.is_twisted }
}

pub fn Chart.can_join(self, join: Join) -> Bool {
  join.from != join.to and join.from.field < @field_count and join.to.field < @field_count
}

// Joins two edges, and frees whichever edges they were joined to before.
pub fn Chart.join(edit self, join: Join) {
  claim @field_count == old @field_count
  claim if @can_join(join) {
    @link(join.from) == Link { to: join.to, is_twisted: join.is_twisted }
  } else {
    identical(self, old self)
  }

  claim @is_after_joining(old self, join)

  if not @can_join(join) { return }
  @erase(join.from)
  @erase(join.to)
  @links[join.from] = Link { to: join.to, is_twisted: join.is_twisted }
  @links[join.to] = Link { to: join.from, is_twisted: join.is_twisted }
}

// The two edges are partners, their old partners are free, and nothing else has changed.
pub spec fn Chart.is_after_joining(self, before: Chart, join: Join) -> Bool {
  every edge: Edge {
    partner = before.link(edge)?.to
    if not before.can_join(join) {
      @link(edge) == before.link(edge)
    } else if edge == join.from or edge == join.to {
      @has(join)
    } else if partner == join.from or partner == join.to {
      @link(edge) is none
    } else {
      @link(edge) == before.link(edge)
    }
  }
}

// Frees an edge and its partner.
pub fn Chart.erase(edit self, edge: Edge) {
  claim @field_count == old @field_count
  claim @is_after_erasing(old self, edge)

  link = @links.swap_remove(edge) else return
  _ = @links.swap_remove(link.to)
}

pub spec fn Chart.is_after_erasing(self, before: Chart, erased: Edge) -> Bool {
  every edge: Edge {
    is_freed = edge == erased or before.link(erased)?.to == edge
    if is_freed { @link(edge) is none } else { @link(edge) == before.link(edge) }
  }
}

pub fn Chart.resized(self, field_count: FieldCount) -> Chart {
  claim result.field_count == field_count and result.is_after_resizing(self)

  links = @links.filter((edge, link) => edge.field < field_count and link.to.field < field_count)
  Chart { field_count, links }
}

// Just the joins that touched a lost square have gone.
pub spec fn Chart.is_after_resizing(self, before: Chart) -> Bool {
  every edge: Edge {
    is_lost = before.link(edge) is some(link) and max(edge.field, link.to.field) >= @field_count
    if is_lost { @link(edge) is none } else { @link(edge) == before.link(edge) }
  }
}

pub fn Chart.is_complete(self) -> Bool {
  claim result == every edge: Edge { edge.field >= @field_count or @link(edge) is not none }

  edges(@field_count).all(edge => @links.has(edge))
}

// Each join is listed once, starting from the earlier of its two edges.
pub spec fn Chart.lists(self, join: Join) -> Bool {
  @has(join) and join.from.number() < join.to.number()
}

pub spec fn Chart.starts_a_join(self, edge: Edge) -> Bool {
  @link(edge) is some(link) and edge.number() < link.to.number()
}

pub fn Chart.joins(self) -> List<Join> {
  claim every join: Join { result.has(join) == @lists(join) }
  claim result.size == edges(@field_count).count(edge => @starts_a_join(edge))

  edges(@field_count).filter_map(from => {
    link = try @link(from)
    if link.to.number() < from.number() { return none }
    Join { from, to: link.to, is_twisted: link.is_twisted }
  })
}

// An edge's place in `edges`.
pub fn Edge.number(self) -> Int { @field * 4 + Int(@side) }

pub fn edges(field_count: FieldCount) -> List<Edge> {
  claim every edge: Edge { result.has(edge) == (edge.field < field_count) }
  claim result.size == field_count * 4 and every number, edge in result { edge.number() == number }

  List.filled_by(field_count * 4, number => Edge { field: number / 4, side: Side.all[number % 4] })
}
