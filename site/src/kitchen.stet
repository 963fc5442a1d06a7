// The cook's side of the stall: four trays and two places on the griddle, and what may be done
// with the dough in each.
import ./bread { Bread }
import ./crease { Crease }
import ./parcel { Parcel, most_folds }
import ./pull { pull }
import ./shape { Shape }
import ./sheet { Sheet, driest }
import ./vector { Vector }

pub const tray_count = 4
pub const place_count = 6

// The trays come first, and then the griddle.
pub type Place = Int where 0 <= it < place_count

pub fn is_on_griddle(place: Place) -> Bool { place >= tray_count }

// What the cook has to put up with, all through a morning.
pub table Conditions | drying_rate: u8 {
  usual              | 1
  low_gas            | 1
  heat               | 2
}

// With low gas, the griddle's second place is out.
pub fn Conditions.is_out(self, place: Place) -> Bool {
  self == :low_gas and place == tray_count + 1
}

// A parcel whose bounds are wider than this would hang over its neighbor on the griddle.
const widest_to_fry = 202

pub fn fits_griddle(parcel: Parcel) -> Bool {
  max(parcel.bounds.width(), parcel.bounds.height()) <= widest_to_fry
}

// A flap may hang a little over its tray. Any further from the middle, and it could be out of view.
const farthest_fold = 160

pub fn fits_tray(parcel: Parcel) -> Bool {
  bounds = parcel.bounds
  min(bounds.left, bounds.top) >= -farthest_fold
    and max(bounds.right, bounds.bottom) <= farthest_fold
}

// How far a piece has got. A folded one keeps its sheet, which goes on drying and can be unfolded.
pub type State = flat(Sheet) | folded(Sheet, Parcel) | fried(Bread)
pub data Piece { id: Int, state: State }

// What a piece is made of, for the claims. A bread has only the shape that its sheet had.
pub spec fn Piece.sheet(self) -> Sheet? {
  match @state {
    :flat(sheet) | :folded(sheet, _) => sheet
    :fried(_) => none
  }
}

pub spec fn Piece.creases(self) -> [Crease] {
  match @state {
    :flat(_) => []
    :folded(_, parcel) => parcel.creases
    :fried(bread) => bread.parcel.creases
  }
}

// A piece may be folded, unfolded, oiled, put on the griddle or flipped, and still be the same
// dough. A flat sheet springs back as it is folded or fried.
pub spec fn Piece.is_same_dough(self, before: Piece) -> Bool {
  @id == before.id and match (before.state, @state) {
    (:fried(was), :fried(bread)) => identical(bread, Bread { ..was, is_flipped: bread.is_flipped })
    (:fried(_), _) => false
    (:flat(was), :fried(bread)) => identical(bread.parcel.shape, Shape(was.settled()))
      and bread.parcel.creases.is_empty()
      and bread.dryness == was.dryness
    (:folded(was, parcel), :fried(bread)) =>
      identical(bread.parcel, parcel) and bread.dryness == was.dryness
    (:flat(was), :folded(sheet, _)) => sheet.patches == was.settled().patches
    else => @sheet()?.patches == before.sheet()?.patches
  }
}

// A flat sheet counts as a parcel with no folds, in the shape that it will spring back to.
pub fn Piece.parcel(self) -> Parcel {
  claim result.creases == @creases()
  claim if @state is :flat(sheet) { identical(result.shape, Shape(sheet.settled())) }

  match @state {
    :flat(sheet) => Parcel(Shape(sheet.settled()), [])
    :folded(_, parcel) => parcel
    :fried(bread) => bread.parcel
  }
}

pub table Refusal | message: Str {
  empty           | "There is no dough there."
  taken           | "There is something there already."
  no_tray         | "Every tray is taken."
  no_griddle      | "The griddle is full."
  no_gas          | "The gas is low, so only the griddle's first place is lit."
  already_fried   | "That has been on the griddle, so its layers are set."
  not_fried       | "Nobody wants raw dough. Fry it first."
  too_wide        | "That is too wide for the griddle. Fold it smaller first."
  too_many_folds  | "Five folds is all that a sheet will take."
  missed_fold     | "A fold needs dough on both sides of its crease."
  off_the_tray    | "That would land off the tray. Fold a smaller flap, or from the other side."
  not_folded      | "That has no folds to undo."
  nothing_to_oil  | "There is no dough out to oil."
  no_customer     | "Nobody is waiting there."
}

// What the cook is doing with the piece in a place. While it is held, it neither rests nor fries.
pub data Hold { place: Place, pulling_to: Vector? = none }

pub type Kitchen {
  pub readonly places: List<Piece?>,
  pub readonly conditions: Conditions,
  next_id: Int,
}
  claim @places.size == place_count
  // Nothing ever lies on a place that is out.
  claim if @conditions == :low_gas { @places[5] is none }
  // A parcel has the outline, the thickness and the holes of the sheet that it was folded from.
  claim every piece in @places {
    if piece?.state is some(:folded(sheet, parcel)) {
      identical(parcel.shape, Shape(sheet)) and not parcel.creases.is_empty()
    }
  }
  claim every held in @places {
    if held is some(piece) { piece.creases().size <= most_folds and piece.id < @next_id }
  }
  // No piece is in two places.
  claim every place in 0..place_count {
    every other in 0..place {
      @places[place] is none or @places[place]?.id != @places[other]?.id
    }
  }
  // Only time, the hand and springing back change the dough itself. This covers any method that is
  // added later.
  claim every method except [tick] { @has_dough_of(old self) }
  claim every method { @conditions == old @conditions }

// Whether each piece is the same dough as one that was there before, or is new to an empty place.
pub spec fn Kitchen.has_dough_of(self, before: Kitchen) -> Bool {
  every place in 0..place_count {
    if @places[place] is some(piece) {
      (before.places[place] is none and piece.id >= before.next_id)
        or any earlier in before.places { earlier is some(was) and piece.is_same_dough(was) }
    }
  }
}

pub spec fn Kitchen.differs_only_at(self, before: Kitchen, changed: [Place]) -> Bool {
  every place in 0..place_count {
    changed.has(place) or identical(@places[place], before.places[place])
  }
}

// The seed decides how evenly each round is kneaded.
pub fn Kitchen.new(seed: Int, conditions: Conditions = :usual) -> Kitchen {
  Kitchen { places: List.filled(place_count, none), conditions, next_id: seed }
}

pub fn Kitchen.free_tray(self) -> Place {
  @places[..tray_count].find_where(piece => piece is none) else fail Refusal.no_tray
}

pub fn Kitchen.free_griddle(self) -> Place {
  found = @places[tray_count..].find_where(piece => piece is none) else fail Refusal.no_griddle
  tray_count + found
}

// The dough that most needs oil.
pub fn Kitchen.driest(self) -> Place {
  var found: Place? = none, worst = -1
  for place, piece in @places {
    some(:flat(sheet) | :folded(sheet, _)) = piece?.state else continue
    if sheet.dryness > worst {
      found = place
      worst = sheet.dryness
    }
  }

  found else fail Refusal.nothing_to_oil
}

pub fn Kitchen.add_dough(edit self, place: Place) {
  require place < tray_count
  claim succeeds == ((old @places)[place] is none)
  claim if fails { identical(self, old self) } else { @differs_only_at(old self, [place]) }
  claim if succeeds {
    @places[place]?.state is some(:flat(sheet))
      and sheet.dryness == 0
      and every patch in sheet.patches { not patch.is_torn and patch.relaxed_area == patch.area }
  }

  if @places[place] is not none { fail Refusal.taken }
  @places[place] = Piece { id: @next_id, state: :flat(Sheet(@next_id, wobble: 0.05)) }
  @next_id += 1
}

pub fn Kitchen.oil(edit self, place: Place) {
  claim succeeds == ((old @places)[place]?.sheet() is not none)
  claim if fails { identical(self, old self) } else { @differs_only_at(old self, [place]) }
  claim if succeeds and (old @places)[place] is some(before) {
    @places[place] is some(after)
      and after.creases() == before.creases()
      and after.sheet() is some(sheet)
      and sheet.dryness == 0
      and sheet.patches == before.sheet()?.patches
      and identical(some(sheet.softness), before.sheet()?.softness)
  }

  edit piece = @places[place] else fail Refusal.empty
  match edit piece.state {
    :flat(sheet) | :folded(sheet, _) => sheet.oil()
    :fried(_) => fail Refusal.already_fried
  }
}

pub fn Kitchen.fold(edit self, place: Place, crease: Crease) {
  claim succeeds
    == ((old @places)[place] is some(before)
      and before.sheet() is not none
      and before.parcel().can_fold(crease)
      and fits_tray(before.parcel().folded(crease)))
  claim if fails { identical(self, old self) } else { @differs_only_at(old self, [place]) }

  // What is folded is the sheet that lay there, on top of the folds that it had. If it had none, it
  // springs back first.
  claim if succeeds and (old @places)[place] is some(before) {
    spec sheet = if before.state is :flat(flat) { some(flat.settled()) } else { before.sheet() }
    @places[place] is some(after)
      and identical(after.sheet(), sheet)
      and after.creases() == before.creases() + [crease]
  }

  edit piece = @places[place] else fail Refusal.empty
  sheet = piece.unfried_sheet()
  folded = fold_on_tray(piece.parcel(), crease)
  piece.state = :folded(if piece.state is :flat(_) { sheet.settled() } else { sheet }, folded)
}

// What a fold would make of a parcel. It fails with a Refusal if that fold isn't allowed.
pub fn fold_on_tray(parcel: Parcel, crease: Crease) -> Parcel {
  if parcel.creases.size >= most_folds { fail Refusal.too_many_folds }
  if not parcel.can_fold(crease) { fail Refusal.missed_fold }
  folded = parcel.folded(crease)
  if not fits_tray(folded) { fail Refusal.off_the_tray }
  folded
}

// Undoes the last fold.
pub fn Kitchen.unfold(edit self, place: Place) {
  claim succeeds == ((old @places)[place]?.state is some(:folded(_, _)))
  claim if fails { identical(self, old self) } else { @differs_only_at(old self, [place]) }

  // The same sheet comes back, with its holes, its strain and its dryness.
  claim if succeeds and (old @places)[place] is some(before) {
    @places[place] is some(after)
      and identical(after.sheet(), before.sheet())
      and after.creases() == before.creases()[..before.creases().size - 1]
  }

  edit piece = @places[place] else fail Refusal.empty
  sheet = piece.unfried_sheet()
  :folded(_, parcel) = piece.state else fail Refusal.not_folded
  creases = parcel.creases[..parcel.creases.size - 1]
  piece.state = if creases.is_empty() {
    :flat(sheet)
  } else {
    :folded(sheet, Parcel(parcel.shape, copy creases))
  }
}

fn Piece.unfried_sheet(self) -> Sheet {
  match @state {
    :flat(sheet) | :folded(sheet, _) => sheet
    :fried(_) => fail Refusal.already_fried
  }
}

// Dough becomes a bread as it lands on the griddle. A bread may wait on a tray.
pub fn Kitchen.move(edit self, from: Place, to: Place) {
  // A free place takes any piece, unless the place is out or that is dough that is too wide for the
  // griddle.
  claim if (old @places)[from] is some(before) and (old @places)[to] is none {
    spec bounds = before.parcel().bounds
    spec fits = bounds.width() <= widest_to_fry and bounds.height() <= widest_to_fry
    spec is_out = @conditions == :low_gas and to == 5
    succeeds == (not is_out and (fits or not is_on_griddle(to) or before.state is :fried(_)))
  }

  claim if fails or from == to { identical(self, old self) }
  claim @differs_only_at(old self, [from, to])

  // Nothing is ever put down on top of something else.
  claim if succeeds and from != to { (old @places)[to] is none and @places[to] is not none }

  // What arrives is what was picked up. The griddle gets the parcel that was folded, and as dry.
  claim if succeeds and from != to and (old @places)[from] is some(before) {
    @places[from] is none
      and if is_on_griddle(to) and before.sheet() is some(sheet) {
        spec bread = Bread { parcel: before.parcel(), dryness: sheet.dryness }
        identical(@places[to]?.state, some(:fried(bread)))
      } else {
        identical(@places[to], some(before))
      }
  }

  var piece = copy @places[from] else fail Refusal.empty
  if from == to { return }
  if @conditions.is_out(to) { fail Refusal.no_gas }
  if @places[to] is not none { fail Refusal.taken }
  if is_on_griddle(to) and piece.state is not :fried(_) {
    parcel = piece.parcel()
    if not fits_griddle(parcel) { fail Refusal.too_wide }
    piece.state = :fried(Bread { parcel, dryness: piece.unfried_sheet().dryness })
  }

  @places[to] = piece
  @places[from] = none
}

pub fn Kitchen.flip(edit self, place: Place) {
  claim succeeds == ((old @places)[place]?.state is some(:fried(_)))
  claim if fails { identical(self, old self) } else { @differs_only_at(old self, [place]) }
  claim if (old @places)[place]?.state is some(:fried(bread)) {
    spec flipped = Bread { ..bread, is_flipped: not bread.is_flipped }
    identical(@places[place]?.state, some(:fried(flipped)))
  }

  edit piece = @places[place] else fail Refusal.empty
  if edit piece.state is :fried(bread) {
    bread.is_flipped = not bread.is_flipped
  } else {
    fail Refusal.not_fried
  }
}

pub fn Kitchen.bread_at(self, place: Place) -> Bread {
  piece = @places[place] else fail Refusal.empty
  :fried(bread) = piece.state else fail Refusal.not_fried
  bread
}

pub fn Kitchen.clear(edit self, place: Place) {
  claim @places[place] is none and @differs_only_at(old self, [place])

  @places[place] = none
}

// What one tick does to the piece in a place. All dough dries, and twice as fast in the heat. A
// flat sheet rests unless it is held. Only a pull widens it, tears it or changes what it will
// spring back to. A bread fries only while it lies on the griddle.
pub spec fn Piece.has_ticked_from(
  self,
  before: Piece,
  place: Place,
  hold: Hold?,
  conditions: Conditions,
) -> Bool {
  is_held = hold?.place == place
  drying = if conditions == :heat { 2 } else { 1 }
  @id == before.id and match (before.state, @state) {
    (:flat(was), :flat(sheet)) => sheet.dryness == min(was.dryness + drying, driest)
      and ((is_held and hold?.pulling_to is not none) or sheet.will_end_like(was))
      and every index, patch in sheet.patches {
        if not is_held {
          patch.has_rested_from(was.patches[index])
        } else if hold?.pulling_to is none {
          patch == was.patches[index]
        } else {
          patch.is_stretched_from(was.patches[index], sheet.limit())
        }
      }
    (:folded(was, was_parcel), :folded(sheet, parcel)) => sheet.dryness
        == min(was.dryness + drying, driest)
      and sheet.patches == was.patches
      and identical(parcel, was_parcel)
    (:fried(was), :fried(bread)) => if is_on_griddle(place) and not is_held {
      bread.has_fried_from(was)
    } else {
      identical(bread, was)
    }
    else => false
  }
}

pub spec fn has_ticked(
  before: Piece?,
  after: Piece?,
  place: Place,
  hold: Hold?,
  conditions: Conditions,
) -> Bool {
  was = before else return after is none
  after is some(piece) and piece.has_ticked_from(was, place, hold, conditions)
}

pub spec fn Kitchen.has_ticked_from(self, before: Kitchen, hold: Hold?) -> Bool {
  every place in 0..place_count {
    has_ticked(before.places[place], @places[place], place, hold, before.conditions)
  }
}

pub fn Kitchen.tick(edit self, hold: Hold?) {
  claim @has_ticked_from(old self, hold)

  for place in 0..place_count {
    // The places so far have had their tick, and the rest are untouched.
    invariant @places.size == place_count
      and (every done in 0..place {
        has_ticked((old @places)[done], @places[done], done, hold, @conditions)
      })
      and (every later in place..place_count { identical(@places[later], (old @places)[later]) })

    edit piece = @places[place] else continue
    is_held = hold?.place == place
    match edit piece.state {
      :flat(sheet) => {
        sheet.dry(@conditions.drying_rate)
        if is_held and hold?.pulling_to is some(hand) { pull(edit sheet, hand) }
        if not is_held { sheet.rest() }
      }
      :folded(sheet, _) => sheet.dry(@conditions.drying_rate)
      :fried(bread) => if is_on_griddle(place) and not is_held { bread.fry() }
    }
  }
}
