// Ways of waiting, handling dough and serving it that the rules' tests share.
import math { tau }
import random
import ./crease { Crease, Heading }
import ./day { Day }
import ./kitchen { Hold, Kitchen }
import ./parcel { Parcel }
import ./pull { pull, wedge_toward }
import ./queue { Mode, Seat }
import ./shape { Shape }
import ./sheet { Sheet }
import ./stall { Serving, Stall }
import ./ticks
import ./vector { Vector }
import ./verdict { Dish }

pub const one_tick = Duration.from_ms(ticks.milliseconds)

// Whatever time can pass for.
pub trait Waiting { pass_tick(edit self, hold: Hold?) }

pub Stall is Waiting {
  fn pass_tick(edit self, hold: Hold?) { @tick(hold) }
}

pub Kitchen is Waiting {
  fn pass_tick(edit self, hold: Hold?) { @tick(hold) }
}

// A sheet on its own is pulled or rests, and never dries.
pub Sheet is Waiting {
  fn pass_tick(edit self, hold: Hold?) {
    if hold?.pulling_to is some(hand) { pull(edit self, hand) }
    if hold is none { @rest() }
  }
}

// Lets this much time pass, while the cook holds a piece or else does nothing.
pub fn wait<T: Waiting>(edit subject: T, time: Duration, hold: Hold? = none) {
  for _ in 0..time.ms() / ticks.milliseconds { subject.pass_tick(hold) }
}

// Holds the first tray's sheet with a hand that is here, measured from its middle.
pub fn pull_to<T: Waiting>(edit subject: T, hand: Vector, time: Duration) {
  wait(edit subject, time, hold: Hold { place: 0, pulling_to: hand })
}

// Holds a hand this far beyond the edge.
pub fn tug(edit sheet: Sheet, angle: F64, beyond: F64, time: Duration) {
  radius = sheet.radius(wedge_toward(Vector.polar(angle, 1.0)))
  pull_to(edit sheet, Vector.polar(angle, radius + beyond), time)
}

// A cook goes round a sheet in five pulls, each a fifth of a turn from the last.
fn angle_of(side: Int) -> F64 { F64(side) * tau / 5.0 }

// Tugs each side in turn, and lets it spring back before the next.
pub fn go_round(edit sheet: Sheet, start: F64 = 0.0) {
  for side in 0..5 {
    tug(edit sheet, start + angle_of(side), 55.0, 340ms)
    wait(edit sheet, 300ms)
  }
}

// Pulls these sides of the first tray's sheet, with no pause and a hand this far from its middle.
pub fn pull_sides<T: Waiting>(edit subject: T, reach: F64, sides: [Int] = [0, 1, 2, 3, 4]) {
  for side in sides {
    pull_to(edit subject, Vector.polar(angle_of(side), reach), 400ms)
  }
}

// Makes the first tray's round thin enough, in three rounds of pulls that take 30 s with the rests.
pub fn stretch<T: Waiting>(edit subject: T) {
  for reach in [90.0, 112.0, 144.0] {
    pull_sides(edit subject, reach)
    wait(edit subject, 8s)
  }
}

// A sheet as a careful cook would make it, in three rounds with a rest after each.
pub fn thin_sheet(seed: Int = 1) -> Sheet {
  var sheet = Sheet(seed)
  for round in 0..3 {
    go_round(edit sheet, start: F64(round) * tau / 10.0)
    wait(edit sheet, 9s)
  }

  sheet
}

// Folding in half this many times makes 2, 4, 8 and then nearly 16 layers.
pub fn halved(sheet: Sheet, times: Int) -> Parcel {
  creases: List<Crease> = [
    Crease { heading: :east, offset: 0 },
    Crease { heading: :south, offset: 0 },
    Crease { heading: :south_west, offset: 0 },
    Crease { heading: :north, offset: -64 },
  ]

  Parcel(Shape(sheet), creases[..times])
}

// A sheet that has been yanked on one side, again and again, so that it is full of holes there.
pub fn ragged_sheet() -> Sheet {
  var sheet = Sheet(3, wobble: 0.05)
  for _ in 0..4 {
    tug(edit sheet, 2.0, 500.0, 800ms)
    wait(edit sheet, 9s)
  }

  sheet
}

pub fn folded_by(sheet: Sheet, folds: [(Heading, Int)]) -> Parcel {
  Parcel(Shape(sheet), folds.map(((heading, offset)) => Crease { heading, offset }))
}

// Makes up to five folds that the dough would take, wherever they land. For every other seed they
// are all parallel, which makes narrow strips that are easy to miss.
pub fn folded_at_random(sheet: Sheet, seed: Int) -> Parcel {
  var rng = random.new(seed), parcel = Parcel(Shape(sheet), [])
  (axis, tries) = (rng.below(4), 2 + rng.below(6))
  for _ in 0..tries {
    heading = Heading.all[if seed % 2 == 0 { axis + 4 * rng.below(2) } else { rng.below(8) }]
    through = parcel.bites[rng.below(parcel.bites.size)].at
    crease = Crease { heading, offset: heading.measure(through) + rng.below(3) }
    if parcel.can_fold(crease) { parcel = parcel.folded(crease) }
  }

  parcel
}

// A morning of practice, with its first round of dough on the first tray.
pub fn practice() -> Stall {
  var stall = Stall(:practice, 1)
  stall.kitchen.add_dough(0)
  stall
}

// Pulls the sheet on the first tray, with a hand that goes round this far from its middle.
pub fn circle(edit stall: Stall, radius: F64, laps: Int) {
  for step in 0..24 * laps {
    pull_to(edit stall, Vector.polar(F64(step) * tau / 24.0, radius), 40ms)
  }
}

// The hand is still on a sheet that is 0.48 mm now, and will spring back to 0.68 mm.
pub fn overstretched() -> Stall {
  var stall = practice()
  circle(edit stall, 85, 2)
  wait(edit stall, 8s)
  stall.kitchen.oil(0)
  circle(edit stall, 115, 3)
  stall
}

// Folds the test's own sheet, on the first tray, in half up to twice. It is then fried pale on the
// stall's clock, and served to the first customer as a roti lembut.
pub fn fold_fry_and_serve(edit stall: Stall, folds: Int = 2) -> Serving {
  for heading in [Heading.east, :south][..folds] {
    stall.kitchen.fold(0, Crease { heading, offset: 0 })
  }

  stall.kitchen.move(0, 4)
  wait(edit stall, 5s)
  stall.kitchen.flip(4)
  wait(edit stall, 5s)
  stall.serve(4, 0)
  stall.servings[0]
}

// The hand has only just left the sheet on the first tray, which may be thin, lopsided or torn.
pub fn pulled_at_random(seed: Int) -> Kitchen {
  var rng = random.new(seed), kitchen = Kitchen(seed)
  kitchen.add_dough(0)
  for _ in 0..=rng.below(24) {
    wait(edit kitchen, one_tick * rng.below(100))
    kitchen.oil(0)
    hand = Vector.polar(rng.float() * tau, 80.0 + rng.float() * 120.0)
    pull_to(edit kitchen, hand, one_tick * (1 + rng.below(35)))
  }

  kitchen
}

// A bread is worth five stars if it is perfect, four if one side is too dark, one if it is a flat
// round that was never stretched or folded, and none if it is raw.
pub type Quality = perfect | dark | flat | raw

fn kitchen_with(dish: Dish, quality: Quality) -> Kitchen {
  var kitchen = Kitchen(1)
  kitchen.add_dough(0)
  if quality != :flat { stretch_and_fold(edit kitchen, dish) }
  kitchen.move(0, 4)
  if quality == :raw { return kitchen }
  for seconds in [dish.shade.from, dish.shade.from + if quality == :dark { 6 } else { 0 }] {
    wait(edit kitchen, 1s * seconds)
    kitchen.flip(4)
  }

  kitchen
}

fn stretch_and_fold(edit kitchen: Kitchen, dish: Dish) {
  stretch(edit kitchen)
  kitchen.oil(0)
  for (heading, offset) in folds_for(dish) { kitchen.fold(0, Crease { heading, offset }) }
}

// These make 4, 8 and 16 layers.
fn folds_for(dish: Dish) -> List<(Heading, Int)> {
  match dish {
    :lembut | :garing => [(:east, 0), (:south, 0)]
    :canai => [(:east, 0), (:south, 0), (:south_west, 0)]
    :berlapis => [(:east, 0), (:south, 0), (:east, 54), (:south, 52)]
  }
}

// Serves whoever is in this seat a bread of their dish. It is made in another kitchen, which takes
// the place of the stall's, so no time passes for the customers.
pub fn serve_ready_made(edit stall: Stall, seat: Seat, quality: Quality = :perfect) {
  stall.kitchen = kitchen_with(stall.queue.seats[seat]?.dish else panic("nobody is there"), quality)
  stall.serve(4, seat)
}

// Plays a morning to its end. Each customer in turn gets these breads ready made, as soon as they
// sit down or else just too late for a tip. Anyone else gets nothing.
pub fn whole_morning(mode: Mode, orders: [(List<Quality>, Bool)]) -> Stall {
  var stall = Stall(mode, 1), to_serve = List.filled(orders.size, true)
  while not stall.queue.is_over() {
    stall.tick(none)
    for seat in 0..4 {
      customer = copy stall.queue.seats[seat] else continue
      (breads, is_prompt) = orders.get(customer.number) else continue
      if to_serve[customer.number] and (is_prompt or not customer.can_still_tip()) {
        to_serve[customer.number] = false
        for quality in breads { serve_ready_made(edit stall, seat, quality: quality) }
      }
    }
  }

  stall
}

// A whole morning in which each customer in turn gets this many five-star breads.
pub fn morning_without_tips(day: Day, counts: [Int]) -> Stall {
  whole_morning(:week(day), counts.map(count => (List.filled(count, Quality.perfect), false)))
}
