// The game's state. What the player has done in each place is in one saved value, and the rest is
// worked out from it. The board is saved apart, by workshop.stet.
import storage
import widgets/toasts
import ./motion
import ./rules/chart { Edge, FieldCount, Join }
import ./rules/facing { Side }
import ./rules/fault { find_fault }
import ./rules/journey { Journey, Place }
import ./rules/outing { Deed }
import ./rules/plan { Plan }
import ./rules/progress { Progress }
import ./rules/world { World }
import ./scene/vector { Vector, toward }

const half_stride_ms = 420.0

live saved = storage.slot("journey", Journey(), on.outside_change: catch_up())

pub live journey = @saved.value
pub live place = @journey.place
pub live progress = @journey.progress_in(@place)
pub live world = @place.world()
pub live outing = @progress.outing(@world)
pub live map = @progress.map(@world)
pub live is_solved = @progress.score is not none
pub live is_guided = @progress.wants_guide else @place.is_guided()

// This is the map that's on the paper, if it has been checked and turned down.
pub live wrong_map = if @progress.wrong_maps.has(@map.joins()) { World.of(@map) } else { none }

// The crossing that the clue names, while there's such a clue.
pub live blamed_crossing = if @wrong_map is some(wrong) {
  find_fault(wrong, @outing.notebook).crossing()
} else {
  none
}

// Where the walker is, in fields from the middle of their own.
pub var eye = Vector {}

// A view that keeps something of its own has this as its key, so that it starts afresh too.
pub var fresh_starts = 0

// A tab that has already found a game keeps it if the save is spoiled, so it reports nothing.
task report_lost_game {
  run while @saved.is_unreadable and @saved.found is none

  notice = "Your saved game couldn't be read, so a new one has begun."
  toasts.show(notice, kind: :warning, duration: 0s)
}

pub fn travel(destination: Place) {
  halt()
  @saved.change(it => it.travel(destination))
}

pub fn explore(field_count: FieldCount) { travel(:uncharted(field_count, 1 + Random.below(9999))) }

pub fn give_up(parish: Place) { @saved.change(it => it.give_up(parish)) }

pub fn remove(plan: Plan) {
  if @place == :made(plan) { halt() }
  @saved.change(it => it.remove(plan))
}

pub fn start_afresh() {
  halt()
  @fresh_starts += 1
  update((progress, _) => progress.start_afresh())
}

pub fn join(drawn: Join) { update((progress, world) => progress.join(world, drawn)) }

pub fn erase(edge: Edge) { update((progress, world) => progress.erase(world, edge)) }

pub fn check() { update((progress, world) => progress.check(world)) }

pub fn set_guided(is_wanted: Bool) { update((progress, _) => progress.wants_guide = is_wanted) }

pub fn can(deed: Deed) -> Bool { @progress.allows(deed) and @outing.can(deed) }

// Deeds wait their turn, so a key that's pressed in the middle of a stride isn't lost.
pub action perform(deed: Deed) {
  queue if running

  if not can(deed) { return }
  if deed is :cross(direction) and not motion.is_reduced() {
    await stride(direction)
  } else {
    record(deed)
  }
}

// Steps that were meant for one walk mustn't be taken in another.
fn halt() {
  perform.stop()
  @eye = Vector {}
}

// Another tab has saved. If that left this place bare, it may have started afresh.
fn catch_up() {
  halt()
  if not @progress.is_begun() { @fresh_starts += 1 }
}

// The save may be newer than the screen, if this tab has missed another's change.
fn update(change: pure fn(edit Progress, World)) {
  shown = @place
  @saved.change(it => it.update(shown, change))
}

fn record(deed: Deed) { update((progress, world) => progress.do(world, deed)) }

// The crossing counts at the hedge, where the walker's own field becomes the next one.
fn stride(direction: Side) {
  await glide(direction, is_arriving: false)
  record(:cross(direction))
  await glide(direction, is_arriving: true)
}

fn glide(direction: Side, is_arriving: Bool = false) {
  // The eye stops just short of the hedge, so that it's always inside a field.
  hedge = toward(direction) * 0.499
  var done = 0.0
  @eye = if is_arriving { hedge * -1.0 } else { Vector {} }
  began = Clock.monotonic()
  while done < 1.0 {
    _ = await Window.next_frame()
    done = min(F64((Clock.monotonic() - began).ms()) / half_stride_ms, 1.0)
    @eye = if is_arriving { hedge * -(1.0 - done).pow(2.0) } else { hedge * done.pow(2.0) }
  }
}
