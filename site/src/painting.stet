// The loop that keeps a canvas painted, for the fields and for the models.
import browser
import ./scene/vector { Vector }

// These are in seconds.
pub data Frame { since_start: F64, since_last: F64 }

pub helper easel() {
  // A reset of the browser's graphics wipes the canvas, and spoils whatever was made with its pen.
  var was_reset = false

  // `advance` gives each frame's subject from the last one. That's only painted if it has changed,
  // or the canvas has been resized or wiped. `prepare` makes the supplies that `paint` needs, at
  // the start and again after each reset.
  pub fn keep_painted<Subject: Equal + Owned, Supplies: Owned>(
    canvas: HTMLCanvasElement,
    take first: Subject,
    advance: fn(Subject, Frame) -> Subject,
    prepare: fn(CanvasRenderingContext2D) -> Supplies?,
    paint: fn(CanvasRenderingContext2D, Supplies, Subject, Vector),
  ) {
    pen = canvas.get_context("2d") else return
    canvas.on_contextrestored(_ => @was_reset = true)
    var subject = first, supplies: Supplies? = none, painted_size: Vector? = none
    began = await Window.next_frame()
    var last = began
    loop {
      now = await Window.next_frame()
      frame = Frame { since_start: (now - began) / 1000.0, since_last: (now - last) / 1000.0 }
      last = now
      if @was_reset or supplies is none {
        @was_reset = false
        supplies = prepare(pen)
        painted_size = none
      }

      (next, size) = (advance(subject, frame), fit(canvas))
      if next == subject and painted_size == size { continue }
      subject = next
      painted_size = size
      if supplies is some(ready) { paint(pen, ready, subject, size) }
    }
  }
}

// Gives a canvas as many pixels as it covers, and returns its size.
fn fit(canvas: HTMLCanvasElement) -> Vector {
  ratio = min(window.device_pixel_ratio, 2.0)
  size = Vector {
    x: (F64(canvas.client_width) * ratio).round(),
    y: (F64(canvas.client_height) * ratio).round(),
  }

  if F64(canvas.width) != size.x or F64(canvas.height) != size.y {
    canvas.width = size.x
    canvas.height = size.y
  }

  size
}
