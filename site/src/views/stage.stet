// The seafloor, which can be dragged and zoomed.
import browser
import extra/gestures { Motion }
import extra/zoomable/buttons
import extra/zoomable/zoom { Zoom }
import ../game
import ../paint/brush { Spot }
import ../paint/camera { Camera, max_zoom }
import ../paint/floor { paint_floor }
import ../paint/towns { paint_town }

var frame = Spot(1280, 600)
var framing = Zoom()
var pointers = gestures.Pointers()

live floor_size = Spot(F64(game.sea.chart.width), F64(game.sea.chart.height))
live lens = Camera { frame: @frame, floor: @floor_size, zoom: @framing }

fn follow(motion: Motion) { @framing = @lens.zoom_after(motion) }

fn zoom_by(scale: F64) {
  follow(Motion { x: @frame.x / 2.0, y: @frame.y / 2.0, scale })
}

// The floor has thousands of strokes, so it's only painted when the chart or the view changes.
fn keep_floor_painted(canvas: HTMLCanvasElement) {
  pen = canvas.get_context("2d") else return
  loop {
    measure(canvas)
    painted = (@lens, game.voyage.chapter)
    @lens.prepare(pen)
    paint_floor(pen, game.sea.chart)
    while painted == (@lens, game.voyage.chapter) {
      _ = await Window.next_frame()
      measure(canvas)
    }
  }
}

fn animate(canvas: HTMLCanvasElement) {
  pen = canvas.get_context("2d") else return
  loop {
    time = (await Window.next_frame()) / 1000.0
    @lens.prepare(pen)
    for town in 0..game.sea.towns.size { paint_town(pen, game.sea, town, time) }
  }
}

fn measure(canvas: HTMLCanvasElement) {
  size = Spot(F64(max(canvas.client_width, 1)), F64(max(canvas.client_height, 1)))
  if size != @frame { @frame = size }
}

pub view Stage() {
  <div class="stage">
    <canvas id="floor" aria-hidden="true" on.mount={await keep_floor_painted(element)}></canvas>
    <canvas
      id="sea"
      role="img"
      aria-label="The seafloor"
      on.mount={await animate(element)}
      on.pointerdown={if event.button == 0 { @pointers.press(event) }}
      on.pointermove={if @pointers.move(event) is some(motion) { follow(motion) }}
      on.pointerup={@pointers.lift(event)}
      on.pointercancel={@pointers.cancel(event)}
      on.wheel.prevent={follow(gestures.wheel(event, always_zooms: true))}
    ></canvas>
    <buttons.Buttons
      can_zoom_in={@framing.scale < max_zoom}
      can_zoom_out={@framing.scale > 1.0}
      on.zoom={zoom_by(value)}
    />
  </div>
}
