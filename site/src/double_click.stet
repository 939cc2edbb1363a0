// When a click removes or replaces what was clicked, the rest of that double click, or double tap,
// does nothing. Stet sees to that for buttons, but not for a canvas or a slider, which act before
// there's a click.
import browser

// A mouse counts its own clicks. A finger taps twice if it's back this soon, and this near.
const double_tap_ms = 500.0
const double_tap_pixels = 40.0

data Press { x: F64, y: F64, control: Element?, lifted_at: F64 = 0.0 }

// The press that's under way, and the last one before it that counted.
var latest: Press? = none
var earlier: Press? = none

// Whether the press that's under way is the rest of such a double click. Nothing here keeps
// pointer events from their handlers, so one that acts on a lift has to ask.
pub var is_stray = false

task watch_presses {
  window.on_pointerdown(event => begin(event), capture: true)
  window.on_pointerup(event => end(event), capture: true)
  window.on_touchstart(event => drop_if_stray(event), capture: true, passive: false)
  window.on_mousedown(event => count_clicks(event), capture: true)
  window.on_dblclick(event => drop_if_stray(event), capture: true)

  // A key's click has no count.
  window.on_click(event => if event.detail > 0 { drop_if_stray(event) }, capture: true)
}

fn begin(event: browser.PointerEvent) {
  (x, y) = (event.client_x, event.client_y)
  if not @is_stray { @earlier = @latest }
  @latest = Press { x, y, control: control_at(x, y) }
  @is_stray = @earlier is some(first) and is_second_tap(event, first) and is_gone(first)
}

fn end(event: browser.PointerEvent) {
  if edit @latest is some(press) { press.lifted_at = event.time_stamp }
}

fn count_clicks(event: MouseEvent) {
  @is_stray = event.detail > 1 and @earlier is some(first) and is_gone(first)
  drop_if_stray(event)
}

fn is_second_tap(event: browser.PointerEvent, first: Press) -> Bool {
  event.pointer_type != "mouse"
    and event.time_stamp - first.lifted_at < double_tap_ms
    and (event.client_x - first.x).hypot(event.client_y - first.y) < double_tap_pixels
}

fn is_gone(press: Press) -> Bool {
  not (control_at(press.x, press.y) else return true).is_same_node(press.control)
}

// A button stays put even if its icon changes.
fn control_at(x: F64, y: F64) -> Element? {
  element = try document.element_from_point(x, y)
  element.closest("button, [role=treeitem]") else element
}

fn drop_if_stray(event: Event) {
  if not @is_stray { return }
  event.prevent_default()
  event.stop_immediate_propagation()
}
