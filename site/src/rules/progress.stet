// What the player has done in one world, in the form that's saved. The outing and the map are
// rebuilt from it by their own rules, so whatever was saved, those rules hold.
import json { Json }
import ./chart { Chart, Edge, Join }
import ./likeness { different_maps, find_placing, is_drawn_as }
import ./outing { Deed, Outing, full_daylight }
import ./threading
import ./world { Pose, World }

pub data Score { days: Int, crossings: Int, wrong_maps: Int }
Score is Json

// One star is for the map, one for needing no second day, and one for being right the first time.
pub fn Score.stars(self) -> Int {
  claim 1 <= result <= 3
  claim (result == 3) == (@days == 1 and @wrong_maps == 0)
  claim (result == 1) == (@days != 1 and @wrong_maps != 0)

  [true, @days == 1, @wrong_maps == 0].count(is_won => is_won)
}

pub type Progress {
  pub readonly deeds: List<Deed> = [],
  pub readonly threads: List<Join?> = [],
  pub readonly wrong_maps: List<List<Join>> = [],
  // This is none until the map has been accepted.
  pub readonly score: Score? = none,
  pub readonly best_stars: Int = 0,
  // This is none until the player has turned the guide on or off.
  pub wants_guide: Bool? = none,
}
  // A map that has been accepted is in ink. Neither it nor its score can change.
  claim every method except [start_afresh] {
    if old @score is not none { @threads == old @threads and @score == old @score }
  }
  // Nor can the signs, which each meadow's sheep, haystacks or trees are laid out from.
  claim every method except [start_afresh] {
    every world: World {
      if old @score is not none {
        Outing.after(world, @deeds).signs == Outing.after(world, old @deeds).signs
      }
    }
  }
  // Stars are never lost.
  claim every method { @best_stars >= old @best_stars }

pub Progress is Json

pub fn Progress.new() -> Progress { Progress {} }

pub fn Progress.is_begun(self) -> Bool { not @deeds.is_empty() or not @threads.is_empty() }

pub fn Progress.outing(self, world: World) -> Outing { Outing.after(world, @deeds) }

pub fn Progress.map(self, world: World) -> Chart {
  threading.chart_of(world.field_count(), @threads)
}

// Signs have done their work once the map is accepted. This isn't a rule of the outing, so that a
// sign which a save already has still stands, however late it was planted.
pub fn Progress.allows(self, deed: Deed) -> Bool { deed != :plant or @score is none }

pub fn Progress.do(edit self, world: World, deed: Deed) {
  spec walk = (old self).outing(world)
  spec is_too_late = deed == :plant and old @score is not none
  claim @deeds == if walk.can(deed) and not is_too_late { old @deeds + [deed] } else { old @deeds }
  claim self == Progress { ..old self, deeds: @deeds }

  // However long the walk has been, the one that's rebuilt from the save has gone on by this deed.
  claim if not is_too_late { identical(@outing(world), walk.then(deed)) }

  if @allows(deed) and @outing(world).can(deed) { @deeds.push(deed) }
}

pub fn Progress.join(edit self, world: World, join: Join) {
  claim self == Progress { ..old self, threads: @threads }
  claim if @score is none {
    @map(world).is_after_joining((old self).map(world), join)
      and threading.show(@threads, @map(world))
  }

  if @score is none {
    @threads = threading.after_joining(world.field_count(), @threads, join)
  }
}

pub fn Progress.erase(edit self, world: World, edge: Edge) {
  claim self == Progress { ..old self, threads: @threads }
  claim if @score is none {
    @map(world).is_after_erasing((old self).map(world), edge)
      and threading.show(@threads, @map(world))
  }

  if @score is none {
    @threads = threading.after_erasing(world.field_count(), @threads, edge)
  }
}

// Checking an unfinished map, or the same wrong one again, costs nothing.
pub fn Progress.check(edit self, world: World) {
  spec is_right = any placing: List<Pose> { is_drawn_as(world, (old self).map(world), placing) }
  claim if old @score is none and (old self).map(world).is_complete() {
    (@score is not none) == is_right
  } else {
    identical(self, old self)
  }

  claim @threads == old @threads and @deeds == old @deeds

  // The score is that of the walk so far, and of the different maps that were turned down.
  claim if old @score is none and @score is some(score) {
    score.days == (old self).outing(world).day
      and score.crossings == (old self).outing(world).crossings()
      and score.wrong_maps == different_maps(world.field_count(), old @wrong_maps).size
      and @best_stars == max(old @best_stars, score.stars())
  } else {
    @best_stars == old @best_stars
  }

  // Nobody wins the first day's star for a walk that one day's light wouldn't cover.
  claim if old @score is none and @score is some(score) and score.days == 1 {
    score.crossings <= full_daylight(world.field_count())
  }

  // The star for being right the first time goes to just those who were.
  claim if old @score is none and @score is some(score) {
    (score.wrong_maps == 0) == @wrong_maps.is_empty()
  }

  // A map is noted as wrong just when it's turned down for the first time.
  spec drawn = (old self).map(world)
  claim if @score is none and drawn.is_complete() and not (old @wrong_maps).has(drawn.joins()) {
    @wrong_maps == old @wrong_maps + [drawn.joins()]
  } else {
    @wrong_maps == old @wrong_maps
  }

  map = @map(world)
  if @score is not none or not map.is_complete() { return }
  if find_placing(world, map) is none {
    if not @wrong_maps.has(map.joins()) { @wrong_maps.push(map.joins()) }
    return
  }

  outing = @outing(world)
  wrong_maps = different_maps(world.field_count(), @wrong_maps).size
  score = Score { days: outing.day, crossings: outing.crossings(), wrong_maps }
  @score = score
  @best_stars = max(@best_stars, score.stars())
}

pub fn Progress.start_afresh(edit self) {
  claim self == Progress { best_stars: old @best_stars }

  self = Progress { best_stars: @best_stars }
}
