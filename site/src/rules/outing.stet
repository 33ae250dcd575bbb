// An outing is the walker's time in one world: where they are, the daylight that's left, the signs
// that they've planted, the lanes that they've trodden and what they've seen.
import json { Json }
import ./chart { Edge, Field, FieldCount }
import ./facing { Side, upright }
import ./world { Pose, World }

// None of these letters looks the same after any turn or reflection. The first is the village's.
pub const letters: List<Text> = ["R", "F", "G", "J"]

// Every join can be crossed in two steps for each field, so this leaves some room for mistakes.
pub fn full_daylight(field_count: FieldCount) -> Int { 3 * field_count + 3 }

pub type Deed = cross(Side) | plant | sleep
Deed is Json

// A line of the notebook. `direction` is none for waking up in the village, and `seen` is what
// `Outing.sign_at` gave there.
pub data Entry { day: Int, direction: Side?, seen: Pose? }

pub type Outing {
  pub readonly world: World,
  pub readonly pose: Pose,
  pub readonly day: Int,
  pub readonly daylight: Int,
  // The walker's pose as they planted each sign, in the order of `letters`.
  pub readonly signs: List<Pose>,
  pub readonly notebook: List<Entry>,
  // A lane goes by the edge that it leads to. This is private, since the fog hides some of them.
  trodden: Set<Edge>,
}
  claim @pose.field < @world.field_count() and @notebook.size > 0
  claim 0 <= @daylight <= full_daylight(@world.field_count())
  // Each day begins with a line of the notebook, and all of the daylight that's gone went on
  // crossings.
  claim @day == @notebook.count(entry => entry.direction is none)
  claim @notebook.count(entry => entry.direction is not none) + @daylight
    == @day * full_daylight(@world.field_count())
  // The village has the first sign, and there's a letter and a square of the map for each.
  claim @signs.first() == Pose {} and @signs.size <= @world.field_count() <= letters.size
  claim every sign in @signs { sign.field < @world.field_count() }
  // No field has two signs.
  claim every i in 0..@signs.size {
    every j in 0..i { @signs[i].field != @signs[j].field }
  }
  // The notebook tells of a real walk, which ends here, and shows each sign as it lay.
  claim @notebook[0].direction is none and @pose == end_of(@world, @notebook)
  claim every i, entry in @notebook {
    if entry.seen is some(seen) { is_view_of(seen, @signs, end_of(@world, @notebook[..i + 1])) }
  }
  claim @notebook[@notebook.size - 1].seen == sign_among(@signs, @pose)
  // The trodden lanes are just those of that walk.
  claim every lane: Edge { @trodden.has(lane) == is_walked(@world, @notebook, lane) }

// Where someone really is, after the crossings and nights that these lines tell of.
pub spec fn end_of(world: World, lines: [Entry]) -> Pose {
  claim result.field < world.field_count()

  last = lines.last() else return Pose {}
  direction = last.direction else return Pose {}
  world.cross(end_of(world, lines[..lines.size - 1]), direction)
}

// Whether some crossing in these lines left by this lane, or came in by it.
pub spec fn is_walked(world: World, lines: [Entry], lane: Edge) -> Bool {
  any i in 0..lines.size {
    lines[i].direction is some(direction)
      and (lane == end_of(world, lines[..i]).edge_at(direction)
        or lane == end_of(world, lines[..i + 1]).edge_at(direction.opposite()))
  }
}

pub fn Outing.new(world: World) -> Outing {
  claim result.pose == Pose {} and result.signs.size == 1 and result.notebook.size == 1
  claim result.trodden.is_empty()

  Outing {
    world,
    pose: Pose {},
    day: 1,
    daylight: full_daylight(world.field_count()),
    signs: [Pose {}],
    notebook: [Entry { day: 1, direction: none, seen: Pose {} }],
    trodden: Set(),
  }
}

pub fn Outing.after(world: World, deeds: [Deed]) -> Outing {
  claim result.world == world

  // A walk is all of its deeds, in order.
  claim identical(result, replayed(world, deeds))

  // Only planting changes the signs.
  claim if deeds.last() is some(last) and last != :plant {
    result.signs == replayed(world, deeds[..deeds.size - 1]).signs
  }

  var outing = Outing(world)
  for at, deed in deeds {
    invariant identical(outing, replayed(world, deeds[..at]))

    outing.do(deed)
  }

  outing
}

spec fn replayed(world: World, deeds: [Deed]) -> Outing {
  last = deeds.last() else return Outing(world)
  replayed(world, deeds[..deeds.size - 1]).then(last)
}

// `do`, in a form that a claim can call.
pub fn Outing.then(self, deed: Deed) -> Outing {
  var next = copy self
  next.do(deed)
  next
}

// How the sign looks to someone in this pose, if their field has one. The answer is also their
// pose on the paper map, which has a square for each letter.
pub fn Outing.sign_at(self, pose: Pose) -> Pose? {
  claim (result is none) == every sign in @signs { sign.field != pose.field }
  claim if result is some(seen) { is_view_of(seen, @signs, pose) }

  // A sign looks upright only to someone who stands as its planter did, and mirrored only to
  // someone of the other handedness.
  claim if result is some(seen) {
    planter = @signs[seen.field]
    (seen.facing == upright) == (pose == planter)
      and seen.facing.is_mirrored == (pose.facing.is_mirrored != planter.facing.is_mirrored)
  }

  sign_among(@signs, pose)
}

// Whether `seen` has the letter of the walker's own field, with each side of that letter pointing
// at the hedge that it pointed at when it was planted.
pub spec fn is_view_of(seen: Pose, signs: [Pose], walker: Pose) -> Bool {
  seen.field < signs.size and every side: Side {
    walker.edge_at(seen.facing.shows(side)) == signs[seen.field].edge_at(side)
  }
}

// This takes only the signs, so that it can be called partway through a deed.
fn sign_among(signs: [Pose], pose: Pose) -> Pose? {
  require signs.size <= letters.size
  claim never panics

  letter = try signs.find_where(sign => sign.field == pose.field)
  Pose { field: Field(letter), facing: pose.facing.since(signs[letter].facing) }
}

pub fn Outing.seen(self) -> Pose? { @sign_at(@pose) }

// Whether someone in this pose sees footprints on the lane that leads this way.
pub fn Outing.shows_footprints(self, pose: Pose, direction: Side, is_foggy: Bool) -> Bool {
  spec is_unsigned = every sign in @signs { sign.field != pose.field }

  // They never show on a lane that hasn't been walked, however its field lies.
  claim every side: Side {
    if result and pose.facing.shows(side) == direction {
      is_walked(@world, @notebook, Edge { field: pose.field, side })
    }
  }

  // They show on every lane that has, unless they would tell one unsigned meadow from another.
  claim if is_foggy and is_unsigned {
    not result
  } else {
    result == is_walked(@world, @notebook, pose.edge_at(direction))
  }

  is_hidden = is_foggy and @sign_at(pose) is none
  not is_hidden and @trodden.has(pose.edge_at(direction))
}

pub fn Outing.is_dark(self) -> Bool { @daylight == 0 }

pub fn Outing.crossings(self) -> Int { @notebook.count(entry => entry.direction is not none) }

pub fn Outing.can(self, deed: Deed) -> Bool {
  match deed {
    :cross(_) => not @is_dark()
    :plant => not @signs.any(sign => sign.field == @pose.field)
    :sleep => @is_dark()
  }
}

// A deed that can't be done changes nothing.
pub fn Outing.do(edit self, deed: Deed) {
  claim @world == old @world
  claim if not (old self).can(deed) { identical(self, old self) }

  // A sign never moves once it's planted.
  claim @signs.size >= old @signs.size and @signs[..old @signs.size] == old @signs

  // Each crossing spends one measure of daylight, and there's no crossing without it.
  claim if deed is :cross(direction) {
    if old @daylight > 0 {
      @daylight == old @daylight - 1 and @pose == @world.cross(old @pose, direction)
    } else {
      @daylight == 0 and @pose == old @pose
    }
  }

  claim if deed == :plant { @daylight == old @daylight and @pose == old @pose }

  // Planting in a field that has no sign leaves the next letter upright in it. Nothing else adds a
  // sign.
  claim if deed == :plant and (old self).seen() is none {
    @signs == old @signs + [@pose]
      and @seen() is some(sign)
      and sign.field == old @signs.size
      and sign.facing == upright
  } else {
    @signs == old @signs
  }

  // A crossing or a night adds a line to the notebook, and only the last line is ever rewritten.
  spec lines = old @notebook.size
  claim if (old self).can(deed) and deed != :plant {
    @notebook.size == lines + 1
      and @notebook[..lines] == old @notebook
      and @notebook[lines].day == @day
      and @notebook[lines].direction
        == if deed is :cross(direction) { some(direction) } else { none }
  } else {
    @notebook.size == lines and @notebook[..lines - 1] == (old @notebook)[..lines - 1]
  }

  // A crossing treads the lanes at the two ends of its join. Nothing else treads any, and none is
  // ever lost.
  claim if deed is :cross(direction) and old @daylight > 0 {
    exit = (old @pose).edge_at(direction)
    every lane: Edge {
      @trodden.has(lane)
        == ((old @trodden).has(lane) or lane == exit or lane == @world.passage(exit).to)
    }
  } else {
    @trodden == old @trodden
  }

  // Only a night's sleep begins a new day.
  claim @day == old @day + (if deed == :sleep and old @daylight == 0 { 1 } else { 0 })

  // Nobody is stranded in the dark.
  claim if deed == :sleep and old @daylight == 0 { @daylight > 0 and @pose == Pose {} }

  if not @can(deed) { return }
  match deed {
    :cross(direction) => {
      @trodden.add(@pose.edge_at(direction))
      @pose = @world.cross(@pose, direction)
      @trodden.add(@pose.edge_at(direction.opposite()))
      @daylight -= 1
      @notebook.push(Entry { day: @day, direction, seen: sign_among(@signs, @pose) })
    }
    :plant => {
      @signs.push(@pose)
      proof pigeonhole_in_range(@signs, sign => Int(sign.field), 0, @world.field_count())
      @notebook[@notebook.size - 1].seen = sign_among(@signs, @pose)
    }
    :sleep => {
      @pose = Pose {}
      @day += 1
      @daylight = full_daylight(@world.field_count())
      @notebook.push(Entry { day: @day, direction: none, seen: sign_among(@signs, @pose) })
    }
  }
}
