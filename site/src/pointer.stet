// Follows a mouse or a finger over the stall. hand.stet works out what its gestures mean.
import ./feedback
import ./game
import ./grip
import ./hand { Hand }
import ./second_press
import ./vector { Vector }
import ./viewport

fn units_per_pixel(event: PointerEvent) -> F64 { viewport.layout.width / event.width }

fn position_of(event: PointerEvent) -> Vector {
  Vector { x: event.x, y: event.y } * units_per_pixel(event)
}

pub fn press(event: PointerEvent) {
  if game.phase != :cooking or event.button != 0 or second_press.is_too_soon(event) { return }

  // Any finger on a zoomed stall may be the start of a pinch, so it is left to the browser.
  if event.touch and viewport.is_zoomed_in { return }

  // The cook has one hand, so other fingers are ignored while one is down.
  if grip.hand is not none and event.id != grip.pointer_id { return }
  pressed = Hand.press(viewport.layout, position_of(event))
  if pressed?.gesture is some(:pressing(:place(place))) { grip.select(place) }
  grip.take_hold(pressed, by_pointer: event.id)
}

pub fn drag(event: PointerEvent) {
  if event.id != grip.pointer_id { return }
  had_missed = grip.hand?.gesture == :missing_the_dough
  grip.move_hand(game.stall.kitchen, position_of(event), units_per_pixel(event))
  if grip.hand?.gesture == :missing_the_dough and not had_missed {
    feedback.show_notice("To pull, start at the dough's edge.")
  }
}

pub fn release(event: PointerEvent) {
  if event.id != grip.pointer_id { return }
  drag(event)
  move = grip.hand?.release(viewport.layout, game.stall.kitchen)
  grip.let_go()
  if move is some(made) { game.play(made) }
}

pub fn cancel(event: PointerEvent) {
  if event.id == grip.pointer_id { grip.let_go() }
}
