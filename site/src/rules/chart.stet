// A chart says which edges of some square fields are joined. The player's paper map is one, and so
// is the hidden truth.
import json { Json }
import ./facing { Side }

pub const max_fields = 4

pub type FieldCount = Int where 1 <= it <= max_fields
pub type Field = Int where 0 <= it < max_fields

pub data Edge { field: Field, side: Side }
Edge is Json

// Where an edge leads. Whoever crosses a twisted link is mirrored.
pub data Link { to: Edge, is_twisted: Bool }

// A pair of edges, written down once.
pub data Join { from: Edge, to: Edge, is_twisted: Bool = false }
Join is Json

pub type Chart { pub readonly field_count: FieldCount, links: Map<Edge, Link> }
  // An edge is joined to at most one other, which is joined back to it with the same twist.
  claim every edge, link in @links {
    edge.field < @field_count
      and link.to != edge
      and @links.get(link.to) == Link { to: edge, is_twisted: link.is_twisted }
  }

pub fn Chart.new(field_count: FieldCount) -> Chart { Chart { field_count, links: Map() } }

// Later joins replace any earlier ones that share an edge with them.
pub fn Chart.of(field_count: FieldCount, joins: [Join]) -> Chart {
  var chart = Chart(field_count)
  for join in joins { chart.join(join) }
  chart
}

pub fn Chart.link(self, edge: Edge) -> Link? { @links.get(edge) }

pub fn Chart.can_join(self, join: Join) -> Bool {
  join.from != join.to and join.from.field < @field_count and join.to.field < @field_count
}

// Joins two edges, and frees whichever edges they were joined to before.
pub fn Chart.join(edit self, join: Join) {
  claim @field_count == old @field_count
  claim if @can_join(join) {
    @link(join.from) == Link { to: join.to, is_twisted: join.is_twisted }
  } else {
    identical(self, old self)
  }

  claim every edge: Edge {
    ends = [join.from, join.to]
    if not ends.has(edge) and not ends.any(end => (old self).link(end)?.to == edge) {
      @link(edge) == (old self).link(edge)
    }
  }

  if not @can_join(join) { return }
  @erase(join.from)
  @erase(join.to)
  @links[join.from] = Link { to: join.to, is_twisted: join.is_twisted }
  @links[join.to] = Link { to: join.from, is_twisted: join.is_twisted }
}

// Frees an edge and its partner.
pub fn Chart.erase(edit self, edge: Edge) {
  claim @field_count == old @field_count
  claim every other: Edge {
    is_freed = other == edge or (old self).link(edge)?.to == other
    if is_freed { @link(other) is none } else { @link(other) == (old self).link(other) }
  }

  link = @links.swap_remove(edge) else return
  _ = @links.swap_remove(link.to)
}

pub fn Chart.is_complete(self) -> Bool {
  claim result == every edge: Edge { edge.field >= @field_count or @link(edge) is not none }

  edges(@field_count).all(edge => @links.has(edge))
}

// Each join once, starting from the earlier of its two edges.
pub fn Chart.joins(self) -> List<Join> {
  edges(@field_count).filter_map(from => {
    link = try @link(from)
    if link.to.number() < from.number() { return none }
    Join { from, to: link.to, is_twisted: link.is_twisted }
  })
}

// An edge's place in `edges`.
pub fn Edge.number(self) -> Int { @field * 4 + Int(@side) }

pub fn edges(field_count: FieldCount) -> List<Edge> {
  claim every edge: Edge { result.has(edge) == (edge.field < field_count) }

  List.filled_by(field_count * 4, number => Edge { field: number / 4, side: Side.all[number % 4] })
}
