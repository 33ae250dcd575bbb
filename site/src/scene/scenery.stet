// The canvas that the walk is seen on.
import browser
import ../game
import ../motion
import ../painting { Frame }
import ../rules/outing { full_daylight }
import ./art { field_size }
import ./ground
import ./land { Scene }
import ./vector { Vector }
import ./weather

// How much of the canvas's shorter side one field takes up, in fog and once it has lifted.
const foggy_share = 0.76
const clear_share = 0.32

pub view Scenery() {
  live easel = painting.easel()

  <canvas
    id="scenery"
    role="img"
    aria-label="The fields"
    on.mount={await @easel.keep_painted(element, settled(), advance, grass_for, paint)}
  ></canvas>
}

// The scene once the light and the fog have caught up with the game.
fn settled() -> Scene {
  Scene {
    outing: game.outing,
    eye: game.eye,
    clearness: if game.is_solved { 1.0 } else { 0.0 },
    lateness: 1.0 - F64(game.outing.daylight) / F64(full_daylight(game.world.field_count())),
    seconds: 0.0,
  }
}

fn advance(scene: Scene, frame: Frame) -> Scene {
  if motion.is_reduced() { return settled() }
  (goal, seconds) = (settled(), frame.since_last)
  Scene {
    ..goal,
    // The fog lifts slowly, but it's back at once in a world that hasn't been mapped.
    clearness: min(scene.clearness + 0.3 * seconds, goal.clearness),
    lateness: approach(scene.lateness, goal.lateness, 0.6 * seconds),
    seconds: scene.seconds + seconds,
  }
}

fn approach(from: F64, to: F64, step: F64) -> F64 { to.clamp(from - step, from + step) }

fn grass_for(pen: CanvasRenderingContext2D) -> CanvasPattern? {
  pen.create_pattern(ground.picture(), "repeat")
}

fn paint(pen: CanvasRenderingContext2D, grass: CanvasPattern, scene: Scene, size: Vector) {
  eased = scene.clearness.pow(2.0) * (3.0 - 2.0 * scene.clearness)
  share = foggy_share * (clear_share / foggy_share).pow(eased)
  zoom = min(size.x, size.y) * share / field_size
  if zoom == 0.0 { return }
  reach = size / (2.0 * zoom * field_size)
  pen.set_transform(zoom, 0, 0, zoom, size.x / 2.0, size.y / 2.0)
  land.paint(pen, grass, scene, reach)
  weather.paint(pen, scene, reach)
}
