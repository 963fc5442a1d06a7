import ./helpers { wait }
import ./kitchen { Refusal }
import ./queue { Customer, Mode }
import ./review { findings }
import ./stall { Stall }
import ./status { status_of }
import ./ticks

// Serves nobody. Returns each customer with the second at which they sat down, and when it closed.
// The first tick is at 0.
fn unserved(day: Day, seed: Int = 1) -> (List<(F64, Customer)>, F64) {
  var stall = Stall(:week(day), seed), arrivals = List<(F64, Customer)>(), tick = 0
  loop {
    stall.tick(none)
    seconds = F64(tick) / F64(ticks.per_second)
    for customer in stall.queue.seats.filter_map(seated => seated) {
      if customer.number == arrivals.size { arrivals.push((seconds, customer)) }
    }

    if stall.queue.is_over() { return (arrivals, seconds) }
    tick += 1
  }
}

test "Monday's customers wait for one of the four seats, and it closes at 265 s" {
  (arrivals, closed_at) = unserved(:monday)
  expect arrivals.map(arrival => arrival.0) == [0.0, 25.0, 50.0, 75.0, 120.0, 145.0]
  expect closed_at == 265.0
}

test "each morning has its own orders, pace and target, whoever comes" (seed: u8) {
  lines = Day.all.map(day => {
    (arrivals, _) = unserved(day, seed: seed)
    orders = arrivals.map(((_, customer)) => {
      count = if customer.ordered > 1 { "{customer.ordered}" } else { "" }
      count + customer.dish.name.first_bytes(1).upper_ascii()
    })

    "{day.title} | {orders.join(", ")} | {arrivals[1].0.to_fixed(0)} | {day.target}"
  })

  expect lines == [
    "Monday | L, C, L, C, G, C | 25 | 600",
    "Tuesday | 2L, C, 2C, G, 2L, B | 30 | 1000",
    "Wednesday | C, 2L, B, 2C, 2L, G, C | 25 | 1300",
    "Thursday | 2C, G, 2L, 2B, C, 2G, 2C | 25 | 1900",
    "Friday | 3L, 2C, G, 3C, 2B, 2G, 3C, 2B | 25 | 2700",
  ]
}

test "a cook who has served everyone isn't left idle in the week either" {
  var stall = Stall(:week(:monday), 1)
  wait(edit stall, 1s)
  stall.kitchen.add_dough(0)
  stall.kitchen.move(0, 4)
  stall.serve(4, 0)
  stall.tick(none)
  expect stall.queue.seats[0]?.dish == :canai
}

test "both places of the griddle fry on every morning but Wednesday" {
  for day in Day.all {
    var stall = Stall(:week(day), 1)
    for place in 0..2 { stall.kitchen.add_dough(place) }
    stall.kitchen.move(0, 4)
    if day == :wednesday {
      expect stall.kitchen.move(1, 5) fails Refusal.no_gas
    } else {
      stall.kitchen.move(1, 5)
      wait(edit stall, 1s)
      expect [4, 5].map(place => stall.kitchen.bread_at(place).back) == [50, 50]
    }
  }
}

// What becomes of a new round that is left alone for this long: whether it needs oil, what its bill
// would say of the oil, and the strain that would tear it.
fn left_out(mode: Mode, time: Duration) -> (Bool, Text, Int) {
  var stall = Stall(mode, 1)
  stall.kitchen.add_dough(0)
  wait(edit stall, time)
  some(:flat(sheet)) = copy stall.kitchen.places[0]?.state else panic("the round is on its tray")
  label = status_of(stall.kitchen.places[0], 0, stall.kitchen.conditions)?.text else ""
  stall.kitchen.move(0, 4)
  stall.serve(4, 0)
  (label.starts_with("Needs oil"), findings(stall.servings[0])[3].detail, sheet.limit())
}

test "dough needs oil, dries out and weakens twice as soon on Thursday, and only then" {
  for mode in [Mode.rush] + Day.all.map(day => Mode.week(day)) {
    (oil, dry, weakest) = if mode == :week(:thursday) {
      ((11s, 11.5s), (19s, 19.5s), 27.5s)
    } else {
      ((30.48s, 30.5s), (38.48s, 38.5s), 55s)
    }

    expect not left_out(mode, oil.0).0 and left_out(mode, oil.1).0
    expect left_out(mode, dry.0).1 == "supple" and left_out(mode, dry.1).1 == "dried out"
    expect [weakest - 20ms, weakest, weakest + 9s].map(time => left_out(mode, time).2)
      == [121, 120, 120]
  }
}
