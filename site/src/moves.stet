// Everything that the cook can do in one go, whether by the pointer, a button or a key.
import ./crease { Crease }
import ./kitchen { Place }
import ./queue { Seat }
import ./stall { Stall }

pub type Move =
  | take_dough
  | put_dough(Place)
  | oil_driest
  | oil(Place)
  | fold(Place, Crease)
  | unfold(Place)
  | carry(from: Place, to: Place)
  | fry(Place)
  | set_aside(Place)
  | flip(Place)
  | serve(Place, Seat)
  | offer(Place)
  | discard(Place)

// Returns the place where the move ended. It fails with a Refusal if the move can't be made.
pub fn play(edit stall: Stall, move: Move) -> Place {
  match move {
    :take_dough => return play(edit stall, :put_dough(stall.kitchen.free_tray()))
    :fry(place) => return play(edit stall, :carry(from: place, to: stall.kitchen.free_griddle()))
    :set_aside(place) => return play(edit stall, :carry(from: place, to: stall.kitchen.free_tray()))
    :oil_driest => return play(edit stall, :oil(stall.kitchen.driest()))
    :offer(place) => return play(edit stall, :serve(place, stall.best_seat_for(place)))
    :put_dough(place) => {
      stall.kitchen.add_dough(place)
      place
    }
    :oil(place) => {
      stall.kitchen.oil(place)
      place
    }
    :fold(place, crease) => {
      stall.kitchen.fold(place, crease)
      place
    }
    :unfold(place) => {
      stall.kitchen.unfold(place)
      place
    }
    :carry(from, to) => {
      stall.kitchen.move(from, to)
      to
    }
    :flip(place) => {
      stall.kitchen.flip(place)
      place
    }
    :serve(place, seat) => {
      stall.serve(place, seat)
      place
    }
    :discard(place) => {
      stall.kitchen.clear(place)
      place
    }
  }
}
