// The seafloor, which can be dragged and zoomed.
import browser
import extra/gestures { Motion }
import extra/zoomable/buttons
import extra/zoomable/zoom { Zoom }
import ../advice
import ../game
import ../paint/brush { Spot }
import ../paint/camera { Camera, max_zoom }
import ../paint/floor { paint_floor }
import ../paint/plans { paint_coming_journeys }
import ../rules/chapters { story }
import ../paint/routes { paint_ancestry }
import ../paint/scene { Frame, paint_ghost, paint_scene }
import ../words
import ./ending { Ending }

var frame = Spot(1280, 600)
var framing = Zoom()
var pointers = gestures.Pointers()

// The pixel that the player is aiming at.
var cursor: Spot? = none

live floor_size = Spot(F64(game.sea.chart.width), F64(game.sea.chart.height))
live lens = Camera { frame: @frame, floor: @floor_size, zoom: @framing }
live aim = if game.is_over { none } else { @cursor.map(pixel => @lens.place_under(pixel)) }
live preview = @aim.map(place => advice.preview(game.sea, game.held, place))

task frame_each_chart {
  restart on game.voyage.chapter

  @framing = Zoom()
}

fn follow(motion: Motion) { @framing = @lens.zoom_after(motion) }

fn zoom_by(scale: F64) {
  follow(Motion { x: @frame.x / 2.0, y: @frame.y / 2.0, scale })
}

fn move_pointer(event: PointerEvent) {
  if @pointers.move(event) is some(motion) { follow(motion) }
  @cursor = if event.touch { none } else { Spot(event.x, event.y) }
}

fn lift_pointer(event: PointerEvent) {
  is_tap = @pointers.lift(event)
  if is_tap { game.drop_piece(@lens.place_under(Spot(event.x, event.y))) }

  // The next piece's ghost would hide the one that's sinking, so it waits for the pointer to move.
  @cursor = none
}

fn press_key(event: KeyEvent) {
  if event.ctrl or event.alt or event.meta { return }
  stride = if event.shift { 4.0 } else { 30.0 }
  match event.key {
    "ArrowLeft" => nudge_cursor(-stride, 0)
    "ArrowRight" => nudge_cursor(stride, 0)
    "ArrowUp" => nudge_cursor(0, -stride)
    "ArrowDown" => nudge_cursor(0, stride)
    "Enter" if not event.repeat => game.drop_piece(@aim else return)
    else => return
  }

  event.prevent_default()
}

// At the edge of the frame, the seafloor moves instead.
fn nudge_cursor(x: F64, y: F64) {
  wanted = (@cursor else Spot(@frame.x / 2.0, @frame.y / 2.0)).plus(x, y)
  kept = Spot(wanted.x.clamp(0, @frame.x), wanted.y.clamp(0, @frame.y))
  follow(Motion { x: kept.x, y: kept.y, dx: kept.x - wanted.x, dy: kept.y - wanted.y })
  @cursor = kept
}

// The floor has thousands of strokes, so it's only painted when the chart or the view changes.
fn keep_floor_painted(canvas: HTMLCanvasElement) {
  pen = canvas.get_context("2d") else return
  loop {
    measure(canvas)
    painted = (@lens, game.voyage.chapter)
    @lens.prepare(pen)
    paint_floor(pen, game.sea.chart)
    while painted == (@lens, game.voyage.chapter) {
      _ = await Window.next_frame()
      measure(canvas)
    }
  }
}

fn animate(canvas: HTMLCanvasElement) {
  pen = canvas.get_context("2d") else return
  var moves_seen = game.voyage.moves.size
  var lands_at = 0.0
  loop {
    time = (await Window.next_frame()) / 1000.0
    if game.voyage.moves.size > moves_seen { lands_at = time + 1.0 }
    moves_seen = game.voyage.moves.size
    lift = max(lands_at - time, 0.0).powi(3) * 90.0

    @lens.prepare(pen)
    paint_coming_journeys(pen, @preview?.forecast else game.forecast, game.sea.month(), time)
    now = F64(game.sea.month()) + game.phase
    paint_scene(pen, game.sea, game.forecast, Frame { time, now, lift, pixel: 1.0 / @lens.scale() })
    if game.traced is some(colony) { paint_ancestry(pen, game.sea.family, colony) }
    if @aim is some(aim) { paint_ghost(pen, game.sea, game.held, aim) }
  }
}

fn measure(canvas: HTMLCanvasElement) {
  size = Spot(F64(max(canvas.client_width, 1)), F64(max(canvas.client_height, 1)))
  if size != @frame { @frame = size }
}

pub view Stage() {
  <div class="stage">
    <canvas id="floor" aria-hidden="true" on.mount={await keep_floor_painted(element)}></canvas>
    <canvas
      id="sea"
      role="application"
      tabindex="0"
      aria-label="The seafloor. The arrow keys aim, and Enter drops a piece."
      on.keydown={press_key(event)}
      on.blur={@cursor = none}
      on.mount={await animate(element)}
      on.pointerdown={if event.button == 0 { @pointers.press(event) }}
      on.pointermove={move_pointer(event)}
      on.pointerup={lift_pointer(event)}
      on.pointerleave={@cursor = none}
      on.pointercancel={@pointers.cancel(event)}
      on.wheel.prevent={follow(gestures.wheel(event, always_zooms: true))}
    ></canvas>
    <div class="guidance">
      <Ending/>
      if game.voyage.moves.is_empty() and not game.is_over {
        <p class="story">{story(game.voyage.chapter)}</p>
      }
      if not game.is_over {
        <p class="next-step" role="status">{advice.next_step(game.forecast)}</p>
      }
    </div>
    <p class="current">{words.current(game.sea.chart, game.sea.month())}</p>
    <Caption/>
    <buttons.Buttons
      can_zoom_in={@framing.scale < max_zoom}
      can_zoom_out={@framing.scale > 1.0}
      on.zoom={zoom_by(value)}
    />
  </div>
}

// The caption follows the pointer, but stays inside the frame.
view Caption() {
  (some(pixel), some(shown)) = (@cursor, @preview) else return
  left = max(min(pixel.x, @frame.x - 150.0), 150.0)
  top = if pixel.y > 190.0 { pixel.y - 125.0 } else { pixel.y + 40.0 }

  <p class="caption" style.left="{left}px" style.top="{top}px">
    <strong>{shown.heading}</strong>
    <small>{shown.detail}</small>
  </p>
}
