// What the cook is in the middle of, by the pointer or the keys. None of it is a move yet.
import ./crease { Crease }
import ./hand { Hand }
import ./kitchen { Kitchen, Place }
import ./vector { Vector }
import ./viewport

// The place that the cook last touched, which the keys work on and the advice is about.
pub var selected: Place = 0

pub var hand: Hand? = none

// The mouse or finger that the hand follows. It is none while the keys are pulling.
pub var pointer_id: Int? = none

// The fold that the keys are lining up in the selected place.
pub var aim: Crease? = none

// The fold that shows before it is made, whether by the keys or the pointer.
pub live coming_fold: (Place, Crease)? = match @aim {
  some(crease) => (@selected, crease)
  none => @hand?.crease(viewport.layout)
}

// A resize moves the stall under the hand, and a key or a button that is let go in another window
// is never reported.
task let_go_when_disturbed {
  loop {
    await Window.wait_for(["resize", "blur"])
    let_go()
  }
}

// Whatever was held goes back to where it was, and no move is made.
pub fn let_go() {
  @hand = none
  @pointer_id = none
  @aim = none
}

pub fn select(place: Place) {
  let_go()
  @selected = place
}

pub fn aim_at(crease: Crease) {
  let_go()
  @aim = crease
}

pub fn take_hold(new_hand: Hand?, by_pointer: Int? = none) {
  let_go()
  @hand = new_hand
  @pointer_id = by_pointer
}

pub fn move_hand(kitchen: Kitchen, position: Vector, pixel: F64) {
  if edit @hand is some(hand) { hand.move(viewport.layout, kitchen, position, pixel) }
}

pub fn feel(kitchen: Kitchen) {
  if edit @hand is some(hand) { hand.feel(kitchen) }
}
