// The list of places to walk in.
import widgets/dialog
import ./dialogs
import ./game
import ./rules/chart { FieldCount }
import ./rules/journey { Place }
import ./rules/labels { labels_for }
import ./rules/plan { Plan }
import ./rules/villages { Village }
import ./stars { Stars }
import ./travel

const uncharted_sizes: List<FieldCount> = [2, 3, 4]

pub view Atlas() {
  <dialogs.Frame heading="Where shall we walk?" class="atlas" aria-label="Villages">
    <VillagesAndParish/>
    <NewParish/>
    <OwnWorlds/>
  </dialogs.Frame>
}

view VillagesAndParish() {
  <ul>
    for village in Village.all key village.name {
      <li>
        <Destination place={:village(village)} label={village.title} teaser={village.teaser}/>
      </li>
    }
    if game.journey.uncharted is some(place) {
      <li>
        <Destination place={place} label={place.title()} teaser="Nobody knows what shape it is."/>
      </li>
    }
  </ul>
}

view NewParish() {
  fn explore(size: FieldCount) {
    if not await travel.make_way_for_a_parish() { return }
    game.explore(size)
    dialogs.close()
  }

  <div class="offer">
    <p>"Or try a new uncharted parish, in place of your last:"</p>
    for size in uncharted_sizes {
      <button on.click={await explore(size)}>"{size} fields"</button>
    }
  </div>
}

view OwnWorlds() {
  live labels = labels_for(game.journey.worlds.map(plan => Text(plan.name)))

  <div class="offer own">
    <h3 id="your-worlds" tabindex="-1">"Your worlds"</h3>
    <button on.click={dialogs.open(:workshop)}>"Make a world"</button>
  </div>
  if game.journey.worlds.is_empty() {
    <p class="none">"The worlds that you make, and those that you're sent, will be kept here."</p>
  } else {
    <ul class="worlds" aria-labelledby="your-worlds">
      for at, plan in game.journey.worlds key Place.made(plan).key() {
        label = @labels[at]
        <OwnWorld plan={plan} label={label} on.remove={await offer_to_remove(plan, label)}/>
      }
    </ul>
  }
}

view OwnWorld(plan: Plan, label: Str, on.remove) {
  live outing = game.journey.progress_in(:made(plan)).outing(plan.world)

  <li>
    <Destination
      place={:made(plan)}
      label={label}
      teaser="Day {@outing.day} · {@outing.daylight.with_noun("crossing", "crossings")} left"
    />
    <button class="ghost small" aria-label="Remove {label}" on.click={await on.remove()}>
      "Remove"
    </button>
  </li>
}

fn offer_to_remove(plan: Plan, label: Str) {
  is_sure = await dialog.confirm(
    "Remove {label}?",
    detail: "It will be forgotten, with its signs, its notebook, its map and its stars.",
    accept: "Remove it",
    is_destructive: true,
  )

  if not is_sure { return }
  game.remove(plan)
  Window.focus("your-worlds")
}

view Destination(place: Place, label: Str, teaser: Str) {
  live progress = game.journey.progress_in(place)
  live world = place.world()
  live key = place.key()

  <button
    class="plain destination"
    aria-label={label}
    aria-describedby="stars-{@key} teaser-{@key} size-{@key}"
    aria-current={place == game.place}
    on.click={
      game.travel(place)
      dialogs.close()
    }
  >
    <strong>{label}</strong>
    <Stars id="stars-{@key}" count={@progress.best_stars}/>
    <span id="teaser-{@key}" class="teaser">
      if @progress.best_stars > 0 { "It's {place.surface().title}." } else { {teaser} }
    </span>
    <small id="size-{@key}">{@world.field_count().with_noun("field", "fields")}</small>
  </button>
}
