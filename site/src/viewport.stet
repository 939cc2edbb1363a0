// Where the player is looking and aiming, and the gestures and keys that change that.
import extra/gestures { Motion }
import extra/zoomable/zoom { Zoom }
import ./double_click
import ./game
import ./paint/brush { Spot }
import ./paint/camera { Camera }

// A frame of fewer pixels across than this is narrow. views/stage.css has the same width in its
// close-in layout, which style.css lists.
pub const narrow_frame = 600.0

// This is enough to show the whale and all of its rings.
const meters_in_narrow_frame = 640.0

var frame = Spot(1280, 600)
var framing = Zoom()
var pointers = gestures.Pointers()

var pointed_at: Spot? = none

// The pixel that the player is aiming at. The frame can shrink and leave it outside.
pub live cursor = if @pointed_at is some(pixel) and is_in_frame(pixel) { pixel } else { none }

fn is_in_frame(pixel: Spot) -> Bool { 0.0 <= pixel.x <= @frame.x and 0.0 <= pixel.y <= @frame.y }

live is_narrow = @frame.x < narrow_frame
live floor_size = Spot(F64(game.sea.chart.width), F64(game.sea.chart.height))
pub live lens = Camera { frame: @frame, floor: @floor_size, zoom: @framing }

live can_aim = if game.draft is some(draft) {
  draft.subject is not :month(_)
} else {
  not game.is_over
}

pub live aim = if not @can_aim { none } else { @cursor.map(pixel => @lens.place_under(pixel)) }

// Whatever is aimed at is in sight, give or take the rounding to whole meters.
tested claim if @aim is some(place) {
  (drawn, meter) = (@lens.pixel_of(place), @lens.scale())
  -meter <= drawn.x <= @frame.x + meter and -meter <= drawn.y <= @frame.y + meter
}

// In a narrow frame the whole floor would be tiny, so the view starts close in, near the whale.
task frame_each_chart {
  restart on game.voyage.chapter, @is_narrow

  whale = Spot.of(game.sea.chart.whale)
  scale = if @is_narrow { @floor_size.x / meters_in_narrow_frame } else { 1.0 }
  @framing = Zoom(scale: scale, x: 0, y: whale.y / @floor_size.y)
  keep_floor_in_frame()
}

pub fn resize(size: Spot) {
  if size == @frame { return }
  @frame = size
  keep_floor_in_frame()
}

// Any motion, even one that goes nowhere, pulls the view back within the floor's edges.
fn keep_floor_in_frame() { zoom_by(1) }

fn follow(motion: Motion) { @framing = @lens.zoom_after(motion) }

pub fn zoom_by(scale: F64) {
  follow(Motion { x: @frame.x / 2.0, y: @frame.y / 2.0, scale })
}

pub fn turn_wheel(event: PointerEvent) { follow(gestures.wheel(event, always_zooms: true)) }

pub fn press_pointer(event: PointerEvent) {
  if event.button == 0 { @pointers.press(event) }
}

pub fn cancel_pointer(event: PointerEvent) { @pointers.cancel(event) }

pub fn move_pointer(event: PointerEvent) {
  if @pointers.move(event) is some(motion) { follow(motion) }
  @pointed_at = if event.touch { none } else { Spot(event.x, event.y) }
}

pub fn lift_pointer(event: PointerEvent) {
  is_tap = @pointers.lift(event) and not double_click.is_stray
  if is_tap { game.choose_place(@lens.place_under(Spot(event.x, event.y))) }

  // The next piece's ghost would hide the one that's sinking, so it waits for the pointer to move.
  @pointed_at = none
}

pub fn stop_aiming() { @pointed_at = none }

pub fn press_key(event: KeyEvent) {
  if event.ctrl or event.alt or event.meta { return }
  stride = if event.shift { 4.0 } else { 30.0 }
  match event.key {
    "ArrowLeft" => nudge_cursor(-stride, 0)
    "ArrowRight" => nudge_cursor(stride, 0)
    "ArrowUp" => nudge_cursor(0, -stride)
    "ArrowDown" => nudge_cursor(0, stride)
    "Enter" if not event.repeat => game.choose_place(@aim else return)
    else => return
  }

  event.prevent_default()
}

// The arrows start from whatever is being moved, if that's in sight.
fn first_cursor() -> Spot {
  middle = Spot(@frame.x / 2.0, @frame.y / 2.0)
  pieces = (game.draft else return middle).subject.pieces(game.plan)
  pixel = @lens.pixel_of(game.plan.drops[pieces[0]].at)
  if is_in_frame(pixel) { pixel } else { middle }
}

// At the edge of the frame, the seafloor moves instead.
fn nudge_cursor(x: F64, y: F64) {
  wanted = (@cursor else first_cursor()).plus(x, y)
  kept = Spot(wanted.x.clamp(0, @frame.x), wanted.y.clamp(0, @frame.y))
  follow(Motion { x: kept.x, y: kept.y, dx: kept.x - wanted.x, dy: kept.y - wanted.y })
  @pointed_at = kept
}
