// A second press on a card's button lands on whatever has come up in its place. Another card may
// have it, but it mustn't reach the stall, or the question that erases the week.
import browser
import ./hand { finger_slip }
import ./vector { Vector }

const wait_in_ms = 500.0

// The spot is where the press landed. Its click's position won't do, since a browser moves a tap
// onto a button that it has just missed.
data Press { spot: Vector = Vector {}, lifted_at: F64 = 0.0, is_second: Bool = false }

var latest = Press {}

// The last press that was on a card's button.
var on_button: Press? = none

pub fn is_second(event: PointerEvent) -> Bool {
  first = @on_button else return false
  event.time_stamp - first.lifted_at <= wait_in_ms
    and (Vector { x: event.client_x, y: event.client_y } - first.spot).length() <= finger_slip
}

// The times come from the page's own handlers, whose clock a test can move.
pub fn land(event: PointerEvent) { @latest.is_second = is_second(event) }
pub fn lift(event: PointerEvent) { @latest.lifted_at = event.time_stamp }

// These hear each event before any card or button does.
pub fn listen() {
  window.on_pointerdown(
    event => @latest = Press { spot: Vector { x: event.client_x, y: event.client_y } },
    capture: true,
  )

  // A press that is ignored doesn't move the focus either.
  window.on_mousedown(event => if is_ignored(event) { event.prevent_default() }, capture: true)
  window.on_click(event => screen(event), capture: true)
}

fn screen(click: MouseEvent) {
  is_by_key = click.detail == 0
  if is_by_key { return }
  if is_within(click, "dialog button") { @on_button = @latest }
  if is_ignored(click) { click.stop_propagation() }
}

fn is_ignored(event: MouseEvent) -> Bool {
  @latest.is_second and not is_within(event, "dialog:not(.question *)")
}

fn is_within(event: MouseEvent, selector: Literal) -> Bool {
  event.target_element?.closest(selector) is not none
}
