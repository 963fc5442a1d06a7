// The cook's side of the stall: four trays and two places on the griddle, and what may be done
// with the dough in each.
import ./bread { Bread }
import ./crease { Crease }
import ./parcel { Parcel, most_folds }
import ./pull { pull }
import ./shape { Shape }
import ./sheet { Sheet }
import ./vector { Vector }

pub const tray_count = 4
pub const place_count = 6

// The trays come first, and then the griddle.
pub type Place = Int where 0 <= it < place_count

pub fn is_on_griddle(place: Place) -> Bool { place >= tray_count }

// A parcel that is wider than this would hang over its neighbor on the griddle.
pub const widest_to_fry = 200

// A folded piece keeps its sheet, which goes on drying and can be unfolded.
pub type Stage = flat(Sheet) | folded(Sheet, Parcel) | fried(Bread)
pub data Piece { id: Int, stage: Stage }

// A flat sheet counts as a parcel with no folds.
pub fn Piece.parcel(self) -> Parcel {
  match @stage {
    :flat(sheet) => Parcel(Shape(sheet), [])
    :folded(_, parcel) => parcel
    :fried(bread) => bread.parcel
  }
}

pub table Refusal | message: Str {
  empty           | "There is no dough there."
  taken           | "There is something there already."
  no_tray         | "Every tray is taken."
  no_griddle      | "The griddle is full."
  already_fried   | "That has been on the griddle, so its layers are set."
  not_fried       | "Nobody wants raw dough. Fry it first."
  too_wide        | "That is too wide for the griddle. Fold it smaller first."
  too_many_folds  | "Five folds is all that a sheet will take."
  missed_fold     | "A fold needs dough on both sides of its crease."
  not_folded      | "That has no folds to undo."
  nothing_to_oil  | "There is no dough out to oil."
  no_customer     | "Nobody is waiting there."
}

// What the cook is doing with the piece in a place. While it is held, it neither rests nor fries.
pub data Hold { place: Place, pulling_to: Vector? = none }

pub type Kitchen { pub readonly places: List<Piece?>, next_id: Int }
  claim @places.size == place_count

// The seed decides how evenly each round is kneaded.
pub fn Kitchen.new(seed: Int) -> Kitchen {
  Kitchen { places: List.filled(place_count, none), next_id: seed }
}

pub fn Kitchen.free_tray(self) -> Place {
  @places[..tray_count].find_where(piece => piece is none) else fail Refusal.no_tray
}

pub fn Kitchen.free_griddle(self) -> Place {
  found = @places[tray_count..].find_where(piece => piece is none) else fail Refusal.no_griddle
  tray_count + found
}

// The dough that most needs oil.
pub fn Kitchen.driest(self) -> Place {
  var found: Place? = none, worst = -1
  for place, piece in @places {
    some(:flat(sheet) | :folded(sheet, _)) = piece?.stage else continue
    if sheet.dryness > worst {
      found = place
      worst = sheet.dryness
    }
  }

  found else fail Refusal.nothing_to_oil
}

pub fn Kitchen.add_dough(edit self, place: Place) {
  require place < tray_count

  if @places[place] is not none { fail Refusal.taken }
  @places[place] = Piece { id: @next_id, stage: :flat(Sheet(@next_id, wobble: 0.05)) }
  @next_id += 1
}

pub fn Kitchen.oil(edit self, place: Place) {
  edit piece = @places[place] else fail Refusal.empty
  match edit piece.stage {
    :flat(sheet) | :folded(sheet, _) => sheet.oil()
    :fried(_) => fail Refusal.already_fried
  }
}

pub fn Kitchen.fold(edit self, place: Place, crease: Crease) {
  edit piece = @places[place] else fail Refusal.empty
  sheet = piece.unfried_sheet()
  parcel = piece.parcel()
  if parcel.creases.size >= most_folds { fail Refusal.too_many_folds }
  if not parcel.can_fold(crease) { fail Refusal.missed_fold }
  piece.stage = :folded(sheet, parcel.folded(crease))
}

// Undoes the last fold.
pub fn Kitchen.unfold(edit self, place: Place) {
  edit piece = @places[place] else fail Refusal.empty
  sheet = piece.unfried_sheet()
  :folded(_, parcel) = piece.stage else fail Refusal.not_folded
  creases = parcel.creases[..parcel.creases.size - 1]
  piece.stage = if creases.is_empty() {
    :flat(sheet)
  } else {
    :folded(sheet, Parcel(parcel.shape, copy creases))
  }
}

fn Piece.unfried_sheet(self) -> Sheet {
  match @stage {
    :flat(sheet) | :folded(sheet, _) => sheet
    :fried(_) => fail Refusal.already_fried
  }
}

// Dough becomes a bread as it lands on the griddle. A bread may wait on a tray.
pub fn Kitchen.move(edit self, from: Place, to: Place) {
  claim if fails { identical(self, old self) }

  // Nothing is ever put down on top of something else.
  claim if succeeds and from != to { (old @places)[to] is none and @places[to] is not none }

  var piece = copy @places[from] else fail Refusal.empty
  if from == to { return }
  if @places[to] is not none { fail Refusal.taken }
  if is_on_griddle(to) and piece.stage is not :fried(_) {
    parcel = piece.parcel()
    if max(parcel.bounds.width(), parcel.bounds.height()) > widest_to_fry { fail Refusal.too_wide }
    piece.stage = :fried(Bread { parcel, dryness: piece.unfried_sheet().dryness })
  }

  @places[to] = piece
  @places[from] = none
}

pub fn Kitchen.flip(edit self, place: Place) {
  edit piece = @places[place] else fail Refusal.empty
  if edit piece.stage is :fried(bread) {
    bread.is_flipped = not bread.is_flipped
  } else {
    fail Refusal.not_fried
  }
}

pub fn Kitchen.bread_at(self, place: Place) -> Bread {
  piece = @places[place] else fail Refusal.empty
  :fried(bread) = piece.stage else fail Refusal.not_fried
  bread
}

pub fn Kitchen.clear(edit self, place: Place) { @places[place] = none }

pub fn Kitchen.tick(edit self, hold: Hold?) {
  for place in 0..place_count {
    edit piece = @places[place] else continue
    is_held = hold?.place == place
    match edit piece.stage {
      :flat(sheet) => {
        sheet.dry()
        if is_held and hold?.pulling_to is some(hand) { pull(edit sheet, hand) }
        if not is_held { sheet.rest() }
      }
      :folded(sheet, _) => sheet.dry()
      :fried(bread) => if is_on_griddle(place) and not is_held { bread.fry() }
    }
  }
}
