// The two canvases, and the words that float over them.
import browser
import extra/zoomable/buttons
import ../advice
import ../game
import ../paint/brush { Pen, Spot }
import ../paint/camera { Camera, max_zoom }
import ../paint/floor
import ../paint/forecasts { paint_coming_journeys }
import ../paint/plans { paint_draft, paint_ghost, paint_tags }
import ../paint/routes { paint_ancestry }
import ../paint/scene { Frame, paint_scene }
import ../rules/chapters { story }
import ../viewport
import ../words
import ./ending { Ending }
import ./reviser

// Where a click would drop a piece.
live target = if game.draft is none { viewport.aim } else { none }
live preview = @target.map(place => advice.preview(game.voyage, game.held, place))

// The floor has thousands of strokes, which is too many to paint in each frame of a drag. So a
// snapshot of it follows the view, and it's painted sharply once that has been still for this long.
const settling_ms = 150.0

fn keep_floor_painted(canvas: HTMLCanvasElement) {
  pen = canvas.get_context("2d") else return
  snapshot = floor.take_snapshot(game.sea.chart)
  var shown: Camera? = none
  var sharpen_at: F64? = none
  loop {
    now = await Window.next_frame()
    measure(canvas)
    if shown != viewport.lens {
      shown = viewport.lens
      sharpen_at = now + settling_ms
      viewport.lens.prepare(pen)
      floor.paint_snapshot(pen, snapshot)
    } else if sharpen_at is some(due) and now >= due {
      sharpen_at = none
      viewport.lens.prepare(pen)
      floor.paint_floor(pen, game.sea.chart)
    }
  }
}

fn animate(canvas: HTMLCanvasElement) {
  pen = canvas.get_context("2d") else return
  var laid_before = game.sea.laid.size
  var lands_at = 0.0
  loop {
    time = (await Window.next_frame()) / 1000.0

    // A new piece takes a second to sink.
    laid = game.sea.laid.size
    if laid != laid_before {
      lands_at = if laid == laid_before + 1 { time + 1.0 } else { time }
    }

    laid_before = laid
    if Window.matches_media("(prefers-reduced-motion: reduce)") {
      paint_frame(pen, 0, 0)
    } else {
      paint_frame(pen, time, max(lands_at - time, 0.0).powi(3) * 90.0)
    }
  }
}

fn paint_frame(pen: Pen, time: F64, lift: F64) {
  now = F64(game.sea.month()) + game.phase
  frame = Frame { time, now, lift, pixel: 1.0 / viewport.lens.scale() }
  viewport.lens.prepare(pen)
  paint_coming_journeys(pen, @preview?.forecast else reviser.forecast else game.forecast, time)
  paint_scene(pen, game.plan, game.sea, game.forecast, frame)
  paint_tags(pen, game.plan, game.sea, game.last_month, frame.pixel)
  if game.traced is some(colony) { paint_ancestry(pen, game.sea.family, colony) }
  if game.draft is some(draft) {
    paint_draft(pen, game.plan, draft.subject, reviser.trial, viewport.aim)
  }

  if @target is some(aim) { paint_ghost(pen, game.plan.layout, game.sea, game.held, aim) }
}

fn measure(canvas: HTMLCanvasElement) {
  viewport.resize(Spot(F64(max(canvas.client_width, 1)), F64(max(canvas.client_height, 1))))
}

// In a move, one Enter chooses the place and the next confirms it, unless an arrow aims elsewhere.
fn press_key(event: KeyEvent) {
  if game.draft is some(draft) and draft.subject is not :month(_) and draft.change is not none {
    if event.key == "Enter" and not event.repeat {
      event.prevent_default()
      return reviser.confirm(draft.subject)
    }

    if event.key.starts_with("Arrow") { game.propose(none) }
  }

  viewport.press_key(event)
}

pub view Stage() {
  <div class="stage">
    <canvas
      id="floor"
      key={game.voyage.chapter}
      aria-hidden="true"
      on.mount={await keep_floor_painted(element)}
    ></canvas>
    <canvas
      id="sea"
      role="application"
      tabindex="0"
      aria-label="The seafloor. The arrow keys aim, and Enter drops a piece."
      on.keydown={press_key(event)}
      on.blur={viewport.stop_aiming()}
      on.mount={await animate(element)}
      on.pointerdown={viewport.press_pointer(event)}
      on.pointermove={viewport.move_pointer(event)}
      on.pointerup={viewport.lift_pointer(event)}
      on.pointerleave={viewport.stop_aiming()}
      on.pointercancel={viewport.cancel_pointer(event)}
      on.wheel.prevent={viewport.turn_wheel(event)}
    ></canvas>
    <div class="guidance">
      // These would hide the floor that a piece may be moved to.
      if game.draft is none { <Guidance/> }
    </div>
    <p class="current">{words.current(game.sea.chart, game.sea.month())}</p>
    <Caption/>
    <buttons.Buttons
      can_zoom_in={viewport.lens.zoom.scale < max_zoom}
      can_zoom_out={viewport.lens.zoom.scale > 1.0}
      on.zoom={viewport.zoom_by(value)}
    />
  </div>
}

view Guidance() {
  <Ending/>
  if game.is_over { return }
  if game.plan.drops.is_empty() { <p class="story">{story(game.voyage.chapter)}</p> }
  <p class="next-step" role="status">{advice.next_step(game.forecast)}</p>
}

// These are in pixels. The caption is centered on the pointer, and is never wider than this.
const caption_width = 300.0

// Its top is this far above the pointer, which leaves room for its two lines and for the ghost of
// the piece in hand, which stands up from there.
const caption_rise = 125.0

// It goes below instead if it would come this near the top, where the first line of guidance is.
const guidance_height = 65.0

// Below, it only has the pointer itself to clear.
const caption_fall = 40.0

// The caption follows the pointer, but stays inside the frame.
view Caption() {
  (some(pixel), some(shown)) = (viewport.cursor, @preview) else return
  margin = caption_width / 2.0
  left = max(min(pixel.x, viewport.lens.frame.x - margin), margin)
  has_room_above = pixel.y > guidance_height + caption_rise
  top = if has_room_above { pixel.y - caption_rise } else { pixel.y + caption_fall }

  <p class="caption" style.left="{left}px" style.top="{top}px" style.max-width="{caption_width}px">
    <strong>{shown.heading}</strong>
    <small>{shown.detail}</small>
  </p>
}
