import ./crease { Crease, Heading }
import ./helpers { circle, fold_fry_and_serve, practice, stretch, wait }
import ./queue { rush_size }
import ./status { millimeters }
import ./ticks

// Leaves a pale bread of four thick layers on the griddle, in place 4.
fn Stall.cook(edit self) {
  @kitchen.add_dough(0)
  @kitchen.fold(0, Crease { heading: :east, offset: 0 })
  @kitchen.fold(0, Crease { heading: :south, offset: 0 })
  @kitchen.move(0, 4)
  wait(edit self, 5s)
  @kitchen.flip(4)
  wait(edit self, 5s)
}

test "orders stack up, and a customer gives up after two minutes" {
  var stall = Stall(:rush, 1)
  wait(edit stall, 1s)
  expect stall.queue.waiting() == 1
  wait(edit stall, 12s)
  expect stall.queue.waiting() == 2
  wait(edit stall, 107s)
  expect stall.queue.waiting() == 4 and stall.queue.gave_up == 0
  wait(edit stall, 1s)
  expect stall.queue.gave_up == 1 and stall.queue.arrived == 5
}

test "a morning in which nobody is served still ends" (seed: u8) {
  var stall = Stall(:rush, seed)
  wait(edit stall, 300s)
  expect not stall.queue.is_over()
  wait(edit stall, 90s)
  expect stall.queue.is_over() and stall.queue.gave_up == rush_size and stall.takings() == 0
}

test "serving sells the bread to that customer, once" {
  var stall = Stall(:rush, 1)
  stall.cook()
  expect stall.serve(4, 3) fails Refusal.no_customer
  stall.serve(4, 0)

  // The first order is a roti lembut at RM 1.50, and this doughy one gets one star in five.
  expect stall.takings() == 30 and stall.queue.seats[0] is none
  wait(edit stall, 1s)
  expect stall.serve(4, 0) fails Refusal.empty
}

test "the chosen bread goes to the chosen customer, as dry as it was fried" {
  var stall = Stall(:rush, 1)
  stall.cook()
  stall.kitchen.move(4, 1)
  stall.kitchen.add_dough(0)
  wait(edit stall, 40s)
  stall.kitchen.move(0, 5)
  (bread, customer) = (stall.kitchen.bread_at(5), copy stall.queue.seats[1])
  stall.serve(5, 1)
  served = stall.servings[0]
  expect served.bread == bread and served.customer == customer
  expect served.bread.dryness == 2000 and served.verdict.lost_to_drying == 1
  expect stall.queue.seats.map(seated => seated is none) == [false, true, false, true]
  expect stall.kitchen.bread_at(1).parcel.usual_layers() == (4, 4)
}

test "raw dough can't be served" {
  var stall = Stall(:rush, 1)
  stall.kitchen.add_dough(0)
  wait(edit stall, 1s)
  expect stall.serve(0, 0) fails Refusal.not_fried
}

test "practice begins with one customer who never leaves, and never runs out of them" {
  var stall = Stall(:practice, 1)
  wait(edit stall, 200s)
  expect stall.queue.waiting() == 1 and stall.queue.gave_up == 0
  for _ in 0..rush_size + 2 {
    stall.cook()
    stall.serve(4, 0)
  }

  wait(edit stall, 1s)
  expect stall.queue.waiting() == 3 and not stall.queue.is_over()
}

test "a regular who is kept waiting in practice doesn't come again meanwhile" {
  var stall = Stall(:practice, 1)
  for _ in 0..rush_size + 2 {
    stall.cook()
    stall.serve(4, 0)
    wait(edit stall, 1s)
    waiting = stall.queue.seats.filter_map(seated => seated?.who)
    expect waiting.size == 3 and Set.of(waiting).size == 3
  }
}

test "a bread that suits two customers equally is offered to the one who has waited longer" {
  var stall = Stall(:rush, 1)
  wait(edit stall, 13s)
  stall.cook()
  stall.serve(4, 0)
  wait(edit stall, 30s)
  stall.cook()
  expect stall.queue.seats[0] is not none and stall.best_seat_for(4) == 1
}

test "a bread is offered to the customer who would like it best" {
  var stall = Stall(:rush, 1)
  wait(edit stall, 13s)
  stall.kitchen.add_dough(0)
  stretch(edit stall)
  for heading in [Heading.east, :south, :south_west] {
    stall.kitchen.fold(0, Crease { heading, offset: 0 })
  }

  stall.kitchen.move(0, 4)
  wait(edit stall, 10s)
  stall.kitchen.flip(4)
  wait(edit stall, 10s)

  // Eight golden layers are a roti canai, which the second customer ordered.
  expect stall.best_seat_for(4) == 1
}

test "a hard pull makes a bread of 1.22 mm, however soon it is folded or fried" {
  var stall = practice()
  circle(edit stall, 95, 3)
  wait(edit stall, each(0s, 100ms, 1s))
  served = fold_fry_and_serve(edit stall, folds: each(2, 0))
  expect millimeters(served.bread.parcel.layer_microns()) == "1.22 mm"
  expect served.verdict.stars == 1 and served.verdict.pay == 30
}

test "a family stays for its last bread, with no more patience, and a raw one counts" {
  var stall = Stall(:week(:friday), 1)
  stall.cook()
  stall.serve(4, 0)
  expect stall.queue.seats[0]?.still_to_come() == 2 and stall.takings() == 30
  expect stall.queue.seats[0]?.patience_left == 110 * ticks.per_second + 1

  stall.kitchen.add_dough(0)
  stall.kitchen.move(0, 4)
  stall.serve(4, 0)
  expect stall.queue.seats[0]?.still_to_come() == 1 and stall.takings() == 30

  stall.cook()
  stall.serve(4, 0)
  expect stall.queue.seats[0] is none and stall.takings() == 60
  expect stall.servings.map(serving => serving.to_come_afterward()) == [2, 1, 0]
}
