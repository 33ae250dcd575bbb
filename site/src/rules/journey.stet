// Everything that's saved: where the player is, and their progress in each place.
import json { Json }
import ./chart { FieldCount }
import ./progress { Progress }
import ./surface { Surface, surface_of }
import ./villages { Village }
import ./world { World }

pub type Place = village(Village) | uncharted(field_count: FieldCount, seed: Int)
Place is Json

pub fn Place.world(self) -> World {
  // Every field can be reached, wherever the player goes.
  claim result.can_be_toured()

  match self {
    :village(village) => village.world()
    :uncharted(field_count, seed) => villages.uncharted(field_count, seed)
  }
}

pub fn Place.surface(self) -> Surface { surface_of(@world()) }

pub fn Place.title(self) -> Text {
  match self {
    :village(village) => village.title
    :uncharted(_, seed) => "Uncharted parish no. {seed}"
  }
}

pub fn Place.is_guided(self) -> Bool { self is :village(village) and village.is_guided }

pub fn Place.next_village(self) -> Village? {
  :village(village) = self else return none
  Village.all.get(Int(village) + 1)
}

pub type Journey {
  pub readonly place: Place = :village(:hitherby),
  visits: Map<Text, Progress> = Map(),
  // Only the latest uncharted parish is kept, so that what's saved doesn't grow for ever.
  pub readonly uncharted: Place? = none,
}
  // Only what the player does in a place can cost them a walk or a map that they haven't finished.
  claim every method except [update] {
    every key, progress in old @visits {
      if progress.score is none and progress.deeds.size + progress.threads.size > 0 {
        @visits.get(key) == progress
      }
    }
  }

pub Journey is Json

pub fn Journey.new() -> Journey { Journey {} }

pub fn Place.key(self) -> Text {
  match self {
    :village(village) => village.name
    :uncharted(field_count, seed) => "uncharted-{field_count}-{seed}"
  }
}

pub fn Journey.progress_in(self, place: Place) -> Progress {
  @visits.get(place.key()) else Progress()
}

// Changes the progress in the place that's on the player's screen. If another tab has gone
// elsewhere since that was drawn, nothing changes.
pub fn Journey.update(edit self, shown: Place, change: fn(edit Progress, World)) {
  claim @place == old @place and @uncharted == old @uncharted

  // What the player does in one place never touches another.
  claim every key: Text {
    key == shown.key() or @visits.get(key) == (old @visits).get(key)
  }

  if shown != @place { return }
  change(edit @visits.get_or_insert(@place.key(), Progress()), @place.world())
}

pub fn Journey.travel(edit self, place: Place) {
  claim @place == place

  // Traveling forgets nothing but the uncharted parish that a new one replaces.
  claim every key: Text {
    is_replaced =
      place is :uncharted(_, _) and old @uncharted != place and old @uncharted?.key() == key
    is_replaced or @visits.get(key) == (old @visits).get(key)
  }

  @place = place
  if place is :village(_) or @uncharted == place { return }
  if @uncharted is some(last) { _ = @visits.swap_remove(last.key()) }
  @uncharted = place
}
