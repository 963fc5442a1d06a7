// Works out what a press, a drag and a release on the stage mean.
import ./crease { Crease, Point }
import ./kitchen { Hold, Kitchen, Place, is_on_griddle }
import ./layout { Layout, Target, tray_radius }
import ./moves { Move }
import ./pull { wedge_toward }
import ./shape { Shape }
import ./vector { Vector }

// A press has to move this far across the stage to become a drag.
const drag_distance = 9.0

// A finger can't hold a spot better than 10 pixels, however small the stage is. The rest allows for
// the browser's rounding.
pub const finger_slip = 10.05

// A pull can start this far beyond the dough's edge, since a finger hides what it is aiming at.
const grip_margin = 30.0

// Dough slips from the fingers once a pull has torn this many patches.
const slipping_tears = 4

pub type Gesture =
  | pressing(Target)
  | pulling(Place, torn_before: Int)
  | missing_the_dough
  | folding(Place)
  | carrying(Place)
  | bringing_dough
  | bringing_oil
  | idle

// Both positions are on the stage.
pub data Hand { gesture: Gesture, start: Vector, position: Vector }

pub fn Hand.press(layout: Layout, position: Vector) -> Hand? {
  Hand { gesture: :pressing(try layout.target_at(position)), start: position, position }
}

// A firm pull from the keyboard, which rested dough can bear and tense dough can't.
pub fn Hand.pull(layout: Layout, kitchen: Kitchen, place: Place, angle: F64) -> Hand? {
  some(:flat(sheet)) = kitchen.places[place]?.state else return none
  radius = sheet.radius(wedge_toward(Vector.polar(angle, 1.0)))
  position = layout.places[place] + Vector.polar(angle, 1.42 * radius + 18.0)
  Hand { gesture: :pulling(place, torn_before: sheet.torn_count()), start: position, position }
}

// One of the page's pixels is `pixel` units of the stage.
pub fn Hand.move(edit self, layout: Layout, kitchen: Kitchen, position: Vector, pixel: F64) {
  @position = position
  distance = (position - @start).length()
  if @gesture is :pressing(target) and distance >= drag_distance {
    if tap(kitchen, target) is not none and distance <= finger_slip * pixel { return }
    @gesture = match target {
      :place(place) => @drag_of_piece(layout, kitchen, place)
      :dough_tub => :bringing_dough
      :oil_bowl => :bringing_oil
      :bin | :seat(_) => :idle
    }
  }

  // A fold that leaves its tray was the start of a carry all along.
  if @gesture is :folding(place)
      and (position - layout.places[place]).length() > tray_radius + 12.0 {
    @gesture = :carrying(place)
  }
}

// An edge is stretched by dragging it outward, and folded by dragging it inward. Any other drag
// picks the piece up.
fn Hand.drag_of_piece(self, layout: Layout, kitchen: Kitchen, place: Place) -> Gesture {
  piece = kitchen.places[place] else return :idle
  grip = @start - layout.places[place]
  step = @position - @start
  match piece.state {
    :flat(sheet) => {
      if grip.length() < 0.5 * sheet.radius(wedge_toward(grip)) { return :carrying(place) }
      is_inward = step.along(grip) < -0.5 * step.length() * grip.length()
      if is_inward { return :folding(place) }
      if grip.length() > Shape(sheet).edge(grip.angle()) + grip_margin { return :missing_the_dough }
      :pulling(place, torn_before: sheet.torn_count())
    }
    :folded(_, parcel) => {
      // An edge has bare tray just behind it.
      is_edge = parcel.layers_at(Point.nearest(grip - step * (26.0 / step.length()))).is_empty()
      is_inward = step.along(parcel.bounds.center() - grip) > 0.0
      if is_edge and is_inward { :folding(place) } else { :carrying(place) }
    }
    :fried(_) => :carrying(place)
  }
}

// Call this after each tick, so that one slip of the hand makes a hole and not a ruin.
pub fn Hand.feel(edit self, kitchen: Kitchen) {
  :pulling(place, torn_before) = @gesture else return
  if kitchen.places[place]?.state is some(:flat(sheet))
      and sheet.torn_count() >= torn_before + slipping_tears {
    @gesture = :idle
  }
}

pub fn Hand.hold(self, layout: Layout) -> Hold? {
  // A piece is held only by a pull or a carry that is on it, and only a pull can stretch it.
  claim match @gesture {
    :pulling(place, _) => result?.place == place and result?.pulling_to is not none
    :carrying(place) => result?.place == place and result?.pulling_to is none
    else => result is none
  }

  match @gesture {
    :pulling(place, _) => Hold { place, pulling_to: @position - layout.places[place] }
    :carrying(place) => Hold { place }
    else => none
  }
}

// The fold that letting go now would make.
pub fn Hand.crease(self, layout: Layout) -> (Place, Crease)? {
  :folding(place) = @gesture else return none
  if (@position - @start).length() < 2.0 * drag_distance { return none }
  center = layout.places[place]
  (place, Crease.between(@start - center, @position - center))
}

// What letting go now would do.
pub fn Hand.release(self, layout: Layout, kitchen: Kitchen) -> Move? {
  if @crease(layout) is some((place, crease)) { return :fold(place, crease) }
  if @gesture is :pressing(target) { return tap(kitchen, target) }
  match (@gesture, try layout.target_at(@position)) {
    (:bringing_dough, :place(place)) if not is_on_griddle(place) => :put_dough(place)
    (:bringing_oil, :place(place)) => :oil(place)
    (:carrying(from), :place(to)) => :carry(from, to)
    (:carrying(place), :seat(seat)) => :serve(place, seat)
    (:carrying(place), :bin) => :discard(place)
    else => none
  }
}

fn tap(kitchen: Kitchen, target: Target) -> Move? {
  match target {
    :dough_tub => :take_dough
    :oil_bowl => :oil_driest
    :place(place) => match kitchen.places[place]?.state {
      none if not is_on_griddle(place) => :put_dough(place)
      some(:fried(_)) => :flip(place)
      else => none
    }
    :bin | :seat(_) => none
  }
}
