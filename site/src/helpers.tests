// Ways of handling dough that the tests of several files share.
import math { tau }
import random
import ./crease { Crease, Heading }
import ./day { Day }
import ./kitchen { Hold, Kitchen }
import ./parcel { Parcel }
import ./pull { pull, wedge_toward }
import ./queue { Mode, Seat }
import ./shape { Shape }
import ./sheet { Sheet }
import ./stall { Serving, Stall }
import ./ticks
import ./vector { Vector }
import ./verdict { Dish }

// Holds a hand this far beyond the edge, for this many ticks.
pub fn tug(edit sheet: Sheet, angle: F64, beyond: F64, duration: Int) {
  radius = sheet.radius(wedge_toward(Vector.polar(angle, 1.0)))
  for _ in 0..duration { pull(edit sheet, Vector.polar(angle, radius + beyond)) }
}

pub fn rest(edit sheet: Sheet, seconds: Int) {
  for _ in 0..seconds * ticks.per_second { sheet.rest() }
}

// Five pulls round the edge.
pub fn go_round(edit sheet: Sheet, start: F64 = 0.0) {
  for side in 0..5 {
    tug(edit sheet, start + F64(side) * tau / 5.0, 55.0, 17)
    for _ in 0..15 { sheet.rest() }
  }
}

// A sheet as a careful cook would make it, in three rounds with a rest after each.
pub fn thin_sheet(seed: Int = 1) -> Sheet {
  var sheet = Sheet(seed)
  for round in 0..3 {
    go_round(edit sheet, start: F64(round) * tau / 10.0)
    rest(edit sheet, 9)
  }

  sheet
}

// Folding in half this many times makes 2, 4, 8 and then nearly 16 layers.
pub fn halved(sheet: Sheet, times: Int) -> Parcel {
  creases: List<Crease> = [
    Crease { heading: :east, offset: 0 },
    Crease { heading: :south, offset: 0 },
    Crease { heading: :south_west, offset: 0 },
    Crease { heading: :north, offset: -64 },
  ]

  Parcel(Shape(sheet), creases[..times])
}

// A sheet that has been yanked on one side, again and again, so that it is full of holes there.
pub fn ragged_sheet() -> Sheet {
  var sheet = Sheet(3, wobble: 0.05)
  for _ in 0..4 {
    tug(edit sheet, 2.0, 500.0, 40)
    rest(edit sheet, 9)
  }

  sheet
}

pub fn folded_by(sheet: Sheet, folds: [(Heading, Int)]) -> Parcel {
  Parcel(Shape(sheet), folds.map(((heading, offset)) => Crease { heading, offset }))
}

// Makes up to five folds that the dough would take, wherever they land. For every other seed they
// are all parallel, which makes narrow strips that are easy to miss.
pub fn folded_at_random(sheet: Sheet, seed: Int) -> Parcel {
  var rng = random.new(seed), parcel = Parcel(Shape(sheet), [])
  (axis, tries) = (rng.below(4), 2 + rng.below(6))
  for _ in 0..tries {
    heading = Heading.all[if seed % 2 == 0 { axis + 4 * rng.below(2) } else { rng.below(8) }]
    through = parcel.bites[rng.below(parcel.bites.size)].at
    crease = Crease { heading, offset: heading.measure(through) + rng.below(3) }
    if parcel.can_fold(crease) { parcel = parcel.folded(crease) }
  }

  parcel
}

// A morning of practice, with its first round of dough on the first tray.
pub fn practice() -> Stall {
  var stall = Stall(:practice, 1)
  stall.kitchen.add_dough(0)
  stall
}

pub fn leave_alone(edit stall: Stall, time: Duration) {
  for _ in 0..time.ms() / ticks.milliseconds { stall.tick(none) }
}

// Pulls the sheet on the first tray, with a hand that goes round this far from its middle.
pub fn circle(edit stall: Stall, radius: F64, laps: Int) {
  for step in 0..24 * laps {
    hand = Vector.polar(F64(step) * tau / 24.0, radius)
    for _ in 0..2 { stall.tick(Hold { place: 0, pulling_to: hand }) }
  }
}

// The hand is still on a sheet that is 0.48 mm now, and will spring back to 0.68 mm.
pub fn overstretched() -> Stall {
  var stall = practice()
  circle(edit stall, 85, 2)
  leave_alone(edit stall, 8s)
  stall.kitchen.oil(0)
  circle(edit stall, 115, 3)
  stall
}

// Folds the first tray's sheet in half up to twice, fries it pale, and serves it as a roti lembut.
pub fn finish(edit stall: Stall, folds: Int = 2) -> Serving {
  for heading in [Heading.east, :south][..folds] {
    stall.kitchen.fold(0, Crease { heading, offset: 0 })
  }

  stall.kitchen.move(0, 4)
  leave_alone(edit stall, 5s)
  stall.kitchen.flip(4)
  leave_alone(edit stall, 5s)
  stall.serve(4, 0)
  stall.servings[0]
}

// The hand has only just left the sheet on the first tray, which may be thin, lopsided or torn.
pub fn pulled_at_random(seed: Int) -> Kitchen {
  var rng = random.new(seed), kitchen = Kitchen(seed)
  kitchen.add_dough(0)
  for _ in 0..=rng.below(24) {
    for _ in 0..rng.below(100) { kitchen.tick(none) }
    kitchen.oil(0)
    hand = Vector.polar(rng.float() * tau, 80.0 + rng.float() * 120.0)
    for _ in 0..=rng.below(35) { kitchen.tick(Hold { place: 0, pulling_to: hand }) }
  }

  kitchen
}

// A bread is worth five stars if it is perfect, four if one side is too dark, one if it is a flat
// round that was never stretched or folded, and none if it is raw.
pub type Quality = perfect | dark | flat | raw

fn kitchen_with(dish: Dish, quality: Quality) -> Kitchen {
  var kitchen = Kitchen(1)
  kitchen.add_dough(0)
  if quality != :flat { stretch_and_fold(edit kitchen, dish) }
  kitchen.move(0, 4)
  if quality == :raw { return kitchen }
  for seconds in [dish.shade.from, dish.shade.from + if quality == :dark { 6 } else { 0 }] {
    for _ in 0..seconds * ticks.per_second { kitchen.tick(none) }
    kitchen.flip(4)
  }

  kitchen
}

fn stretch_and_fold(edit kitchen: Kitchen, dish: Dish) {
  for reach in [90.0, 112.0, 144.0] {
    for side in 0..5 {
      hand = Vector.polar(F64(side) * 1.257, reach)
      for _ in 0..20 { kitchen.tick(Hold { place: 0, pulling_to: hand }) }
    }

    for _ in 0..400 { kitchen.tick(none) }
  }

  kitchen.oil(0)
  for (heading, offset) in folds_for(dish) { kitchen.fold(0, Crease { heading, offset }) }
}

// These make 4, 8 and 16 layers.
fn folds_for(dish: Dish) -> List<(Heading, Int)> {
  match dish {
    :lembut | :garing => [(:east, 0), (:south, 0)]
    :canai => [(:east, 0), (:south, 0), (:south_west, 0)]
    :berlapis => [(:east, 0), (:south, 0), (:east, 54), (:south, 52)]
  }
}

// Serves whoever is in this seat a bread of their dish, which took no time on the stall's clock.
pub fn sell(edit stall: Stall, seat: Seat, quality: Quality = :perfect) {
  stall.kitchen = kitchen_with(stall.queue.seats[seat]?.dish else panic("nobody is there"), quality)
  stall.serve(4, seat)
}

// Plays a morning in which each customer in turn gets these breads, as soon as they sit down or
// else just too late for a tip. Anyone else gets nothing.
pub fn played(mode: Mode, orders: [(List<Quality>, Bool)]) -> Stall {
  var stall = Stall(mode, 1), to_serve = List.filled(orders.size, true)
  while not stall.queue.is_over() {
    stall.tick(none)
    for seat in 0..4 {
      customer = copy stall.queue.seats[seat] else continue
      (breads, is_prompt) = orders.get(customer.number) else continue
      if to_serve[customer.number] and (is_prompt or not customer.can_still_tip()) {
        to_serve[customer.number] = false
        for quality in breads { sell(edit stall, seat, quality: quality) }
      }
    }
  }

  stall
}

// Each customer in turn gets this many five-star breads, too late for a tip.
pub fn sold(day: Day, counts: [Int]) -> Stall {
  played(:week(day), counts.map(count => (List.filled(count, Quality.perfect), false)))
}
