// Everything that the cook can do in one go, whether by the pointer, a button or a key.
import ./crease { Crease }
import ./kitchen { Place }
import ./queue { Seat }
import ./stall { Stall }

pub type Move =
  | take_dough
  | put_dough(Place)
  | oil_driest
  | oil(Place)
  | fold(Place, Crease)
  | unfold(Place)
  | carry(from: Place, to: Place)
  | fry(Place)
  | set_aside(Place)
  | flip(Place)
  | serve(Place, Seat)
  | offer(Place)
  | discard(Place)

// Returns the place where the move ended. It fails with a Refusal if the move can't be made.
pub fn play(edit stall: Stall, move: Move) -> Place {
  claim if fails { identical(stall, old stall) }

  // No move mends a hole, stretches a sheet or changes a bread. Only a sale touches the customers.
  claim stall.kitchen.has_dough_of(old stall.kitchen)
  claim if move is not :serve(_, _) | :offer(_) {
    identical(stall.servings, old stall.servings) and identical(stall.queue, old stall.queue)
  }

  // A piece leaves the kitchen only if it is sold or scrapped.
  claim if move is not :serve(_, _) | :offer(_) | :discard(_) {
    every before in (old stall.kitchen).places {
      before is none or any after in stall.kitchen.places { after?.id == before?.id }
    }
  }

  // Each move is made on the piece that it names, and on no other.
  claim if succeeds {
    match move {
      :serve(place, seat) => result == place and stall.has_sold(old stall, place, seat)
      :offer(place) =>
        result == place and stall.has_sold(old stall, place, (old stall).best_seat_for(place))
      :carry(from, _) | :fry(from) | :set_aside(from) => stall.kitchen.places[result]?.id
          == (old stall.kitchen).places[from]?.id
        and stall.kitchen.differs_only_at(old stall.kitchen, [from, result])
      :fold(place, crease) => result == place
        and stall.kitchen.places[place]?.creases().last() == crease
        and stall.kitchen.differs_only_at(old stall.kitchen, [place])
      :put_dough(place) | :oil(place) | :unfold(place) | :flip(place) | :discard(place) =>
        result == place and stall.kitchen.differs_only_at(old stall.kitchen, [place])
      :take_dough | :oil_driest => stall.kitchen.differs_only_at(old stall.kitchen, [result])
    }
  }

  match move {
    :take_dough => return play(edit stall, :put_dough(stall.kitchen.free_tray()))
    :fry(place) => return play(edit stall, :carry(from: place, to: stall.kitchen.free_griddle()))
    :set_aside(place) => return play(edit stall, :carry(from: place, to: stall.kitchen.free_tray()))
    :oil_driest => return play(edit stall, :oil(stall.kitchen.driest()))
    :offer(place) => return play(edit stall, :serve(place, stall.best_seat_for(place)))
    :put_dough(place) => {
      stall.kitchen.add_dough(place)
      place
    }
    :oil(place) => {
      stall.kitchen.oil(place)
      place
    }
    :fold(place, crease) => {
      stall.kitchen.fold(place, crease)
      place
    }
    :unfold(place) => {
      stall.kitchen.unfold(place)
      place
    }
    :carry(from, to) => {
      stall.kitchen.move(from, to)
      to
    }
    :flip(place) => {
      stall.kitchen.flip(place)
      place
    }
    :serve(place, seat) => {
      stall.serve(place, seat)
      place
    }
    :discard(place) => {
      stall.kitchen.clear(place)
      place
    }
  }
}
