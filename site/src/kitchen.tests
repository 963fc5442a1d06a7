import random
import ./aim { first_crease }
import ./crease { Heading }
import ./helpers { go_round, one_tick, pull_sides, pull_to, pulled_at_random, thin_sheet, wait }

const in_half = Crease { heading: :east, offset: 0 }

fn with_dough() -> Kitchen {
  var kitchen = Kitchen(1)
  kitchen.add_dough(0)
  kitchen
}

fn Kitchen.piece(self, place: Place) -> Piece { @places[place] else panic("the place is empty") }

test "the trays fill up in order, and then there is no room" {
  var kitchen = Kitchen(1)
  for place in 0..4 {
    expect kitchen.free_tray() == place
    kitchen.add_dough(place)
  }

  expect kitchen.free_tray() fails Refusal.no_tray
  expect kitchen.add_dough(2) fails Refusal.taken
  expect kitchen.move(0, 1) fails Refusal.taken
}

test "one sheet rests and dries while another is pulled" {
  var kitchen = with_dough()
  kitchen.add_dough(1)
  pull_to(edit kitchen, Vector { x: 80.0 }, one_tick * 20)
  expect kitchen.piece(0).unfried_sheet().tension() > 60
  expect kitchen.piece(1).unfried_sheet().tension() == 0

  wait(edit kitchen, one_tick * 450, hold: Hold { place: 1, pulling_to: Vector { x: 80.0 } })
  expect kitchen.piece(0).unfried_sheet().tension() == 0
  expect kitchen.piece(1).unfried_sheet().tension() > 60
  expect kitchen.piece(0).unfried_sheet().dryness == 470
  kitchen.oil(0)
  expect [0, 1].map(place => kitchen.piece(place).unfried_sheet().dryness) == [0, 470]
}

test "a sheet on any tray springs back while another is held, and a carried one doesn't" {
  for (tense, other) in [(0, 3), (1, 0), (2, 1), (3, 2)] {
    var kitchen = Kitchen(1)
    kitchen.add_dough(tense)
    kitchen.add_dough(other)
    slack = kitchen.piece(other).unfried_sheet().patches
    wait(edit kitchen, 440ms, hold: Hold { place: tense, pulling_to: Vector { x: 200.0 } })
    pulled = kitchen.piece(tense).unfried_sheet()
    expect pulled.tension() > 120 and kitchen.piece(other).unfried_sheet().patches == slack

    wait(edit kitchen, 500ms, hold: Hold { place: tense })
    expect kitchen.piece(tense).unfried_sheet().patches == pulled.patches

    wait(edit kitchen, 500ms, hold: Hold { place: other })
    rested = kitchen.piece(tense).unfried_sheet()
    expect 60 < rested.tension() <= 77 and rested.radius(0) < pulled.radius(0) - 3.0
  }
}

test "unfolding undoes one fold at a time, back to a sheet that can be pulled" {
  var kitchen = with_dough()
  kitchen.fold(0, in_half)
  kitchen.fold(0, Crease { heading: :south, offset: 0 })
  kitchen.unfold(0)
  expect kitchen.piece(0).parcel().creases == [in_half]
  kitchen.unfold(0)
  expect kitchen.piece(0).state is :flat(_)
  expect kitchen.unfold(0) fails Refusal.not_folded
}

test "a torn, tense and dry sheet has only sprung back when it is unfolded, and fries with its holes" {
  var kitchen = with_dough()
  wait(edit kitchen, one_tick * 100)
  pull_to(edit kitchen, Vector { x: 260.0 }, one_tick * 45)
  torn = kitchen.piece(0).unfried_sheet()
  expect torn.torn_count() > 0 and torn.tension() > 100 and torn.dryness == 145

  kitchen.fold(0, in_half)
  kitchen.fold(0, Crease { heading: :south, offset: 0 })
  kitchen.move(0, 2)
  kitchen.unfold(2)
  kitchen.unfold(2)
  settled = torn.settled()
  expect kitchen.piece(2).state == :flat(settled)

  // Folding is no way to skip the rest that it still needs.
  expect settled.torn_count() == torn.torn_count() and 73 <= settled.tension() <= 75

  kitchen.fold(2, in_half)
  kitchen.move(2, 5)
  expect kitchen.bread_at(5) == Bread { parcel: Parcel(Shape(settled), [in_half]), dryness: 145 }
}

test "a tense sheet doesn't spring back for a refused move, or for a move to another tray" {
  var kitchen = with_dough()
  for reach in [90.0, 140.0, 200.0] {
    wait(edit kitchen, 9s)
    pull_sides(edit kitchen, reach)
  }

  tense = kitchen.piece(0).unfried_sheet()
  expect tense.settled() != tense
  expect kitchen.fold(0, Crease { heading: :east, offset: -140 }) fails Refusal.missed_fold
  expect kitchen.fold(0, Crease { heading: :east, offset: 60 }) fails Refusal.off_the_tray
  expect kitchen.move(0, 4) fails Refusal.too_wide
  kitchen.move(0, 1)
  expect kitchen.piece(1).state == :flat(tense)
}

test "a sheet takes five folds, and each has to catch some dough" {
  var kitchen = with_dough()
  expect kitchen.fold(0, Crease { heading: :east, offset: -50 }) fails Refusal.missed_fold
  for offset in [-34, -24, -14, -4, 6] { kitchen.fold(0, Crease { heading: :east, offset }) }
  expect kitchen.fold(0, Crease { heading: :south, offset: 0 }) fails Refusal.too_many_folds
}

test "the widest sheet can be folded in half any way, and then as the keys offer" {
  var sheet = thin_sheet()
  for round in 0..3 {
    go_round(edit sheet, start: F64(round))
    wait(edit sheet, 9s)
  }

  expect sheet.radius(0) > 128.0
  for heading in Heading.all {
    var kitchen = Kitchen(1)
    kitchen.places[0] = Piece { id: 0, state: :flat(sheet) }
    expect kitchen.fold(0, Crease { heading, offset: 60 }) fails Refusal.off_the_tray
    expect kitchen.fold(0, Crease { heading, offset: 0 }) succeeds
    for _ in 0..4 {
      expect kitchen.fold(0, first_crease(kitchen.piece(0).parcel())) succeeds
    }
  }
}

test "a wide sheet has to be folded to fit the griddle" {
  var kitchen = Kitchen(1)
  kitchen.places[0] = Piece { id: 0, state: :flat(thin_sheet()) }
  expect kitchen.move(0, 4) fails Refusal.too_wide
  kitchen.fold(0, in_half)
  expect kitchen.move(0, 4) fails Refusal.too_wide
  kitchen.fold(0, Crease { heading: :south, offset: 0 })
  wait(edit kitchen, one_tick * 7)
  kitchen.move(0, 4)
  expect kitchen.places[0] is none and kitchen.bread_at(4).parcel.usual_layers() == (4, 4)
  expect kitchen.bread_at(4).dryness == 7
}

test "a bread fries only while it lies on the griddle, and can't be worked again" {
  var kitchen = with_dough()
  kitchen.move(0, 4)
  wait(edit kitchen, one_tick * 100)
  wait(edit kitchen, one_tick * 50, hold: Hold { place: 4 })
  kitchen.flip(4)
  wait(edit kitchen, one_tick * 30)
  kitchen.move(4, 2)
  wait(edit kitchen, one_tick * 500)
  expect (kitchen.bread_at(2).back, kitchen.bread_at(2).face) == (100, 30)
  expect kitchen.fold(2, in_half) fails Refusal.already_fried
  expect kitchen.oil(2) fails Refusal.already_fried
}

// Tries these folds and then the griddle. Returns the refusals, and the bread's parcel if it fried.
fn cooked(take kitchen: Kitchen, creases: [Crease]) -> (List<Refusal>, Parcel?) {
  var refusals = List<Refusal>()
  for crease in creases {
    kitchen.fold(0, crease) catch refusal { refusals.push(refusal) }
  }

  kitchen.move(0, 4) catch refusal { refusals.push(refusal) }
  (refusals, kitchen.places[4]?.parcel())
}

test "after any pulls, a hurried cook gets the same refusals and bread as one who waits" (
  seed: u8,
) {
  var rng = random.new(seed), hurried = pulled_at_random(seed)
  wait(edit hurried, one_tick * rng.below(4))
  var patient = copy hurried
  wait(edit patient, 10s)
  creases = List.filled_by(rng.below(4), _ => Crease {
    heading: Heading.all[rng.below(8)],
    offset: rng.below(140) - 80,
  })

  expect cooked(hurried, creases) == cooked(patient, creases)
}

test "in the heat dough dries twice as fast, but rests and fries as ever" {
  [usual, hot] = [Conditions.usual, :heat].map(conditions => {
    var kitchen = Kitchen(1, conditions: conditions)
    for place in 0..3 { kitchen.add_dough(place) }
    kitchen.places[0] = pulled_at_random(3).places[0].map(piece => Piece { ..piece, id: 1 })
    kitchen.oil(0)
    kitchen.fold(1, in_half)
    kitchen.move(2, 4)
    wait(edit kitchen, one_tick * 100)
    kitchen
  }) else panic("there are two kitchens")

  for place in [0, 1] {
    (mild, dry) = (usual.piece(place).unfried_sheet(), hot.piece(place).unfried_sheet())
    expect (mild.dryness, dry.dryness) == (100, 200) and mild.patches == dry.patches
  }

  expect hot.piece(0).unfried_sheet().tension() > 0
  expect hot.bread_at(4) == usual.bread_at(4) and hot.bread_at(4).back == 100
}

test "with low gas, the griddle's second place takes neither dough nor a bread" {
  var kitchen = Kitchen(1, conditions: :low_gas)
  for place in 0..2 { kitchen.add_dough(place) }
  kitchen.fold(0, in_half)
  before = copy kitchen.places
  expect kitchen.move(0, 5) fails Refusal.no_gas
  expect kitchen.places == before

  kitchen.move(0, kitchen.free_griddle())
  expect kitchen.move(4, 5) fails Refusal.no_gas
  expect kitchen.move(1, kitchen.free_griddle()) fails Refusal.no_gas
  wait(edit kitchen, one_tick * 10)
  expect kitchen.bread_at(4).back == 10 and kitchen.places[1]?.state is some(:flat(_))
}
