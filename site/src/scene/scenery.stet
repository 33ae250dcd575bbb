// The canvas that the walk is seen on.
import browser
import ../game
import ./art { field_size }
import ./ground
import ./land { Scene }
import ./vector { Vector }

pub view Scenery() {
  <canvas
    id="scenery"
    role="img"
    aria-label="The fields"
    on.mount={await animate(element)}
  ></canvas>
}

fn animate(canvas: HTMLCanvasElement) {
  pen = canvas.get_context("2d") else return
  grass = pen.create_pattern(ground.picture(), "repeat") else return
  loop {
    now = await Window.next_frame()
    scene = Scene { outing: game.outing, eye: game.eye, clearness: 0.0, seconds: now / 1000.0 }
    size = fit(canvas)
    zoom = min(size.x, size.y) * 0.76 / field_size
    if zoom == 0.0 { continue }
    pen.set_transform(zoom, 0, 0, zoom, size.x / 2.0, size.y / 2.0)
    land.paint(pen, grass, scene, size / (2.0 * zoom * field_size))
  }
}

// Gives a canvas as many pixels as it covers, and returns its size.
pub fn fit(canvas: HTMLCanvasElement) -> Vector {
  ratio = min(window.device_pixel_ratio, 2.0)
  size = Vector {
    x: (F64(canvas.client_width) * ratio).round(),
    y: (F64(canvas.client_height) * ratio).round(),
  }

  if F64(canvas.width) != size.x or F64(canvas.height) != size.y {
    canvas.width = size.x
    canvas.height = size.y
  }

  size
}
