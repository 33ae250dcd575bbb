// The saved game: where the player is, their own worlds, and their progress in each place.
import json { Json }
import ./chart { FieldCount }
import ./link { code_of }
import ./plan { Name, Plan }
import ./progress { Progress }
import ./surface { Surface, surface_of }
import ./villages { Village }
import ./world { World }

pub type Place = village(Village) | uncharted(field_count: FieldCount, seed: Int) | made(Plan)
Place is Json

pub fn Place.world(self) -> World {
  // Every field can be reached, wherever the player goes.
  claim result.can_be_toured()

  match self {
    :village(village) => village.world()
    :uncharted(field_count, seed) => villages.uncharted(field_count, seed)
    :made(plan) => plan.world
  }
}

pub fn Place.surface(self) -> Surface { surface_of(@world()) }

pub fn Place.title(self) -> Text {
  match self {
    :village(village) => village.title
    :uncharted(_, seed) => "Uncharted parish no. {seed}"
    :made(plan) => plan.name
  }
}

// What a link to this place carries. Villages aren't sent, since everyone has them.
pub fn Place.plan(self) -> Plan? {
  claim if result is some(plan) { plan.name == @title() and plan.world == @world() }
  claim (result is not none) == (self is not :village(_) and Name.of(@title()) is not none)

  if self is :village(_) { return none }
  Plan.of(try Name.of(@title()), @world().chart)
}

pub fn Place.is_guided(self) -> Bool { self is :village(village) and village.is_guided }

pub fn Place.next_village(self) -> Village? {
  :village(village) = self else return none
  Village.all.get(Int(village) + 1)
}

pub type Journey {
  pub readonly place: Place = :village(:hitherby),
  visits: Map<Text, Progress> = Map(),
  // Only the latest uncharted parish is kept, so that what's saved doesn't grow for ever.
  pub readonly uncharted: Place? = none,
  // These were made here or opened from links, and the newest is first.
  pub readonly worlds: List<Plan> = [],
}
  // An unfinished walk or map is kept until the player changes it, gives it up or removes it.
  claim every method except [update, give_up, remove] {
    every key, progress in old @visits {
      if progress.score is none and progress.deeds.size + progress.threads.size > 0 {
        @visits.get(key) == progress
      }
    }
  }
  // Nothing else takes a world off the list.
  claim every method except [remove] {
    every plan in old @worlds { @worlds.has(plan) }
  }

pub Journey is Json

pub fn Journey.new() -> Journey { Journey {} }

pub fn Place.key(self) -> Text {
  match self {
    :village(village) => village.name
    :uncharted(field_count, seed) => "uncharted-{field_count}-{seed}"
    :made(plan) => "made-{code_of(plan)}"
  }
}

// The claims below are about keys, and this makes them about places.
pub proof fn each_place_has_its_own_key(one: Place, other: Place) {
  require one.key() == other.key()
  claim one == other

  if one is :made(plan) and other is :made(other_plan) {
    link.each_plan_has_its_own_code(plan, other_plan)
  }
}

pub fn Journey.progress_in(self, place: Place) -> Progress {
  @visits.get(place.key()) else Progress()
}

// Changes the progress in the place that's on the player's screen. If another tab has gone
// elsewhere since that was drawn, nothing changes.
pub fn Journey.update(edit self, shown: Place, change: fn(edit Progress, World)) {
  claim @place == old @place and @uncharted == old @uncharted

  // What the player does takes effect, wherever they are.
  claim if shown == @place {
    @progress_in(shown) == changed((old self).progress_in(shown), shown.world(), change)
  }

  // What the player does in one place never touches another.
  claim every key: Text {
    key == shown.key() or @visits.get(key) == (old @visits).get(key)
  }

  if shown != @place { return }
  change(edit @visits.get_or_insert(shown.key(), Progress()), shown.world())
}

// `change`, in a form that a claim can call.
fn changed(take progress: Progress, world: World, change: fn(edit Progress, World)) -> Progress {
  change(edit progress, world)
  progress
}

// The last parish, if the player has begun it and hasn't mapped it.
pub fn Journey.unfinished_parish(self) -> Place? {
  parish = try @uncharted
  progress = @progress_in(parish)
  if progress.is_begun() and progress.score is none { parish } else { none }
}

// Forgets an unfinished parish's walk and map, so that a new one can replace it.
pub fn Journey.give_up(edit self, parish: Place) {
  claim @place == old @place and @uncharted == old @uncharted
  claim @unfinished_parish() != parish
  claim every key: Text {
    key == parish.key() or @visits.get(key) == (old @visits).get(key)
  }

  proof if @uncharted is some(:made(last)) and parish is :made(plan) and last == plan {
    link.equal_plans_have_one_code(last, plan)
  }

  if @unfinished_parish() == parish { _ = @visits.swap_remove(parish.key()) }
}

// A new parish has to wait until the last has been mapped or given up.
pub fn Journey.travel(edit self, place: Place) {
  spec is_new = place is :uncharted(_, _) and old @uncharted != place
  claim if is_new and (old self).unfinished_parish() is not none {
    identical(self, old self)
  } else {
    @place == place and @uncharted == if is_new { some(place) } else { old @uncharted }
  }

  // Traveling forgets nothing but the uncharted parish that a new one replaces.
  claim every key: Text {
    is_replaced = is_new and old @uncharted?.key() == key
    is_replaced or @visits.get(key) == (old @visits).get(key)
  }

  // A world that isn't listed yet goes first, and replaces none.
  claim if place is :made(plan) and not (old @worlds).has(plan) {
    @worlds == [plan] + old @worlds
  } else {
    @worlds == old @worlds
  }

  if place is :made(plan) and not @worlds.has(plan) { @worlds.insert(0, plan) }
  if place is :uncharted(_, _) and @uncharted != place {
    if @unfinished_parish() is not none { return }
    if @uncharted is some(last) { _ = @visits.swap_remove(last.key()) }
    @uncharted = place
  }

  @place = place
}

// Forgets one of the player's own worlds, stars and all.
pub fn Journey.remove(edit self, plan: Plan) {
  spec removed = Place.made(plan)
  claim @worlds == (old @worlds).filter(other => other != plan) and @uncharted == old @uncharted
  claim @place == if old @place == removed { Place.village(:hitherby) } else { old @place }
  claim @progress_in(removed) == Progress()
  claim every key: Text {
    key == removed.key() or @visits.get(key) == (old @visits).get(key)
  }

  @worlds.retain(other => other != plan)
  _ = @visits.swap_remove(Place.made(plan).key())
  if @place == :made(plan) { @place = :village(:hitherby) }
}
