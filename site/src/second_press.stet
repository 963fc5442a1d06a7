// A second press on a card's button lands on whatever has come up in its place. Another card may
// have it, but it mustn't reach the stall, or the question that erases the week.
//
// No one event tells all that this needs, so a press is pieced together from these, in this order.
//
// 1. pointerdown, on the window: `note_spot` hears every press.
// 2. pointerdown, on the stall's canvas: pointer.stet asks `is_too_soon`, and drops such a press.
// 3. pointerdown, on <main>: `note_if_too_soon` hears every press but those on the menu, whose
//    dialog.Dialog keeps this event to itself. The menu may have a second press anyway.
// 4. mousedown, on the window: `keep_focus` hears it anywhere. A finger sends it after 5, if it
//    taps.
// 5. pointerup, on <main>: `note_lift` hears every press, even on the menu.
// 6. click, on the window: `filter_click` hears every click.
//
// The window's listeners capture, so they come before any card or button. But in a page test their
// events carry the real time, and only a view's handlers follow the test's clock. That is why the
// times are taken on <main>.
import browser
import widgets/dialog
import ./hand { finger_slip }
import ./vector { Vector }

const wait_in_ms = 500.0

// The spot is where the press landed. Its click's position won't do, since a browser moves a tap
// onto a button that it has just missed.
data Press { spot: Vector = Vector {}, lifted_at: F64 = 0.0, is_second: Bool = false }

var latest = Press {}

// The last press that was on a card's button.
var on_button: Press? = none

// The page's <main>, with all of the listening that is described above.
pub view GuardedMain(children: view(), ...main) {
  <main
    on.mount={listen_on_window()}
    on.pointerdown={note_if_too_soon(event)}
    on.pointerup={note_lift(event)}
    ...
  >
    children()
  </main>
}

// Draws the question of `dialog.confirm`. That widget takes no class of ours, so a wrapper is how
// `is_ignored` tells it from the other cards.
pub view GuardedQuestion() {
  <div class="question light"><dialog.ConfirmDialog/></div>
}

// Whether a press that is landing now is at the spot of a card's button that has only just been
// pressed.
pub fn is_too_soon(event: PointerEvent) -> Bool {
  first = @on_button else return false
  event.time_stamp - first.lifted_at <= wait_in_ms
    and (Vector { x: event.client_x, y: event.client_y } - first.spot).length() <= finger_slip
}

fn listen_on_window() {
  window.on_pointerdown(event => note_spot(event), capture: true)
  window.on_mousedown(event => keep_focus(event), capture: true)
  window.on_click(event => filter_click(event), capture: true)
}

fn note_spot(event: browser.PointerEvent) {
  @latest = Press { spot: Vector { x: event.client_x, y: event.client_y } }
}

// This is settled as the press lands, since it may be held until the wait is over.
fn note_if_too_soon(event: PointerEvent) { @latest.is_second = is_too_soon(event) }

// A press that is ignored doesn't move the focus either.
fn keep_focus(event: MouseEvent) {
  if is_ignored(event) { event.prevent_default() }
}

fn note_lift(event: PointerEvent) { @latest.lifted_at = event.time_stamp }

// Even an ignored press on a card's button starts the wait again, so no run of them gets through.
fn filter_click(click: MouseEvent) {
  is_by_key = click.detail == 0
  if is_by_key { return }
  if is_within(click, "dialog button") { @on_button = @latest }
  if is_ignored(click) { click.stop_propagation() }
}

// A second press is ignored everywhere but on a card that is outside GuardedQuestion's wrapper.
fn is_ignored(event: MouseEvent) -> Bool {
  @latest.is_second and not is_within(event, "dialog:not(.question *)")
}

fn is_within(event: MouseEvent, selector: Literal) -> Bool {
  event.target_element?.closest(selector) is not none
}
