import ./helpers { Quality, serve_ready_made, wait }
import ./kitchen { Refusal }
import ./stall { Stall }

// The first customer has just sat down.
fn opened(mode: Mode) -> Stall {
  var stall = Stall(mode, 1)
  stall.tick(none)
  stall
}

test "two perfect breads earn a tip if the last comes at 60 s, and not a tick later" {
  (delay, tip) = each((0ms, 100), (20ms, 0))
  var stall = opened(:week(:tuesday))
  wait(edit stall, 30s)
  serve_ready_made(edit stall, 0)
  customer = copy stall.queue.seats[0] else panic("they stay")
  expect stall.takings() == 150 and customer.still_to_come() == 1
  expect customer.patience_left == 90 * ticks.per_second

  wait(edit stall, 30s + delay)
  expect stall.queue.seats[0]?.can_still_tip() == (tip > 0)
  serve_ready_made(edit stall, 0)
  expect stall.queue.seats[0] is none
  expect stall.servings.map(serving => serving.tip()) == [0, tip]
  expect (stall.bills(), stall.tips(), stall.takings()) == (300, tip, 300 + tip)
}

test "one bread short of five stars loses the tip, whether it is the first or the last" {
  (first, last, takings) = each(
    (Quality.dark, Quality.perfect, 270),
    (Quality.perfect, Quality.dark, 270),
    (Quality.raw, Quality.perfect, 150),
  )
  var stall = opened(:week(:tuesday))
  serve_ready_made(edit stall, 0, quality: first)
  expect stall.queue.seats[0]?.can_still_tip() == (first == :perfect)
  serve_ready_made(edit stall, 0, quality: last)
  expect stall.takings() == takings and stall.queue.seats[0] is none
}

test "a family that gives up has paid for what it got, and doesn't tip" {
  var stall = opened(:week(:tuesday))
  serve_ready_made(edit stall, 0)
  wait(edit stall, 119.98s)
  expect stall.queue.gave_up == 0
  stall.tick(none)
  expect stall.queue.gave_up == 1 and stall.takings() == 150
}

test "the time for a tip runs from sitting down, and not from waiting for a seat" {
  var stall = opened(:week(:friday))

  // The fifth customer was due at 100 s, and sits down at 120 s.
  wait(edit stall, 180s)
  for _ in 0..2 { serve_ready_made(edit stall, 0) }
  expect (stall.bills(), stall.tips()) == (600, 100)
}

test "nobody tips in practice or the rush" {
  var stall = opened(each(Mode.practice, Mode.rush))
  serve_ready_made(edit stall, 0)
  expect stall.servings[0].verdict.stars == 5 and stall.takings() == 150
}

test "a customer whose bread is taken back is repaid, and waits for it as they were" {
  var stall = opened(:rush)
  wait(edit stall, 11s)
  who = stall.queue.seats[0]?.who
  serve_ready_made(edit stall, 0, quality: :flat)
  expect (stall.servings.size, stall.takings()) == (1, 30) and stall.can_take_back()
  stall.take_back()
  expect (stall.servings.size, stall.takings()) == (0, 0) and not stall.can_take_back()
  expect stall.kitchen.places.all(piece => piece is none)
  expect stall.serve(4, 0) fails Refusal.empty
  customer = copy stall.queue.seats[0] else panic("they are back")
  expect customer.who == who and customer.dish == :lembut
  expect customer.patience_left == 109 * ticks.per_second

  serve_ready_made(edit stall, 0)
  expect not stall.can_take_back() and stall.queue.seats[0] is none and stall.takings() == 150
}

test "a family's earlier bread stays paid when its last is taken back, and it won't tip" {
  var stall = opened(:week(:tuesday))
  wait(edit stall, 30s)
  serve_ready_made(edit stall, 0)
  expect not stall.can_take_back()
  wait(edit stall, 10s)
  serve_ready_made(edit stall, 0, quality: :dark)
  expect stall.takings() == 270
  stall.take_back()
  customer = copy stall.queue.seats[0] else panic("they are back")
  expect stall.takings() == 150 and customer.still_to_come() == 1 and not customer.can_still_tip()
  expect customer.patience_left == 80 * ticks.per_second

  wait(edit stall, 15s)
  serve_ready_made(edit stall, 0)
  expect stall.queue.seats[0] is none and (stall.takings(), stall.tips()) == (300, 0)
}

test "a family gives back only one bread, and the next customer has their own turn" {
  var stall = opened(:week(:tuesday))
  serve_ready_made(edit stall, 0, quality: :raw)
  stall.take_back()
  expect stall.queue.seats[0]?.still_to_come() == 2 and stall.takings() == 0
  for _ in 0..2 {
    serve_ready_made(edit stall, 0, quality: :flat)
    expect not stall.can_take_back()
  }

  expect stall.queue.seats[0] is none and stall.takings() == 60
  stall.tick(none)
  serve_ready_made(edit stall, 0, quality: :flat)
  expect stall.can_take_back()
}

test "a bread that is taken back doesn't move the next arrival, the giving up or the closing" {
  var stall = opened(:week(:monday))
  wait(edit stall, 11s)
  serve_ready_made(edit stall, 0, quality: :flat)
  stall.take_back()

  // Each of these pairs is a tick before, and then at, 25 s, 120 s and 265 s.
  for (time, arrived, gave_up) in [
    (13.98s, 1, 0),
    (20ms, 2, 0),
    (94.98s, 4, 0),
    (20ms, 5, 1),
    (144.98s, 6, 5),
    (20ms, 6, 6),
  ] {
    expect not stall.queue.is_over()
    wait(edit stall, time)
    expect (stall.queue.arrived, stall.queue.gave_up) == (arrived, gave_up)
  }

  expect stall.queue.is_over() and stall.servings.is_empty() and stall.takings() == 0
}

test "only the last bread can be taken back, from its own seat, and only before the next tick" {
  var stall = opened(:rush)
  wait(edit stall, 40s)
  serve_ready_made(edit stall, 0, quality: :flat)
  serve_ready_made(edit stall, 2, quality: :raw)
  stall.take_back()
  expect stall.queue.seats.map(seated => seated?.number) == [none, 1, 2, none]
  expect stall.takings() == 30 and not stall.can_take_back()
  serve_ready_made(edit stall, 1, quality: :raw)
  stall.tick(none)
  expect not stall.can_take_back()
}

test "a regular who comes again in practice will give back another bread" {
  var stall = opened(:practice)
  for _ in 0..2 * rush_size {
    serve_ready_made(edit stall, 0, quality: :flat)
    expect stall.can_take_back()
    stall.take_back()
    serve_ready_made(edit stall, 0, quality: :flat)
    stall.tick(none)
  }
}
