import ./helpers { Quality, leave_alone, sell }
import ./stall { Stall }

// The first customer has just sat down.
fn opened(mode: Mode) -> Stall {
  var stall = Stall(mode, 1)
  stall.tick(none)
  stall
}

test "two perfect breads earn a tip if the last comes at 60 s, and not a tick later" {
  (delay, tip) = each((0ms, 100), (20ms, 0))
  var stall = opened(:week(:tuesday))
  leave_alone(edit stall, 30s)
  sell(edit stall, 0)
  customer = copy stall.queue.seats[0] else panic("they stay")
  expect stall.takings() == 150 and customer.still_to_come() == 1
  expect customer.patience_left == 90 * ticks.per_second

  leave_alone(edit stall, 30s + delay)
  expect stall.queue.seats[0]?.can_still_tip() == (tip > 0)
  sell(edit stall, 0)
  expect stall.queue.seats[0] is none
  expect stall.servings.map(serving => serving.tip()) == [0, tip]
  expect (stall.bills(), stall.tips(), stall.takings()) == (300, tip, 300 + tip)
}

test "one bread short of five stars loses the tip, whether it is the first or the last" {
  (first, last, takings) = each(
    (Quality.dark, Quality.perfect, 270),
    (Quality.perfect, Quality.dark, 270),
    (Quality.raw, Quality.perfect, 150),
  )
  var stall = opened(:week(:tuesday))
  sell(edit stall, 0, quality: first)
  expect stall.queue.seats[0]?.can_still_tip() == (first == :perfect)
  sell(edit stall, 0, quality: last)
  expect stall.takings() == takings and stall.queue.seats[0] is none
}

test "a family that gives up has paid for what it got, and doesn't tip" {
  var stall = opened(:week(:tuesday))
  sell(edit stall, 0)
  leave_alone(edit stall, 119.98s)
  expect stall.queue.gave_up == 0
  stall.tick(none)
  expect stall.queue.gave_up == 1 and stall.takings() == 150
}

test "the time for a tip runs from sitting down, and not from waiting for a seat" {
  var stall = opened(:week(:friday))

  // The fifth customer was due at 100 s, and sits down at 120 s.
  leave_alone(edit stall, 180s)
  for _ in 0..2 { sell(edit stall, 0) }
  expect (stall.bills(), stall.tips()) == (600, 100)
}

test "nobody tips in practice or the rush" {
  var stall = opened(each(Mode.practice, Mode.rush))
  sell(edit stall, 0)
  expect stall.servings[0].verdict.stars == 5 and stall.takings() == 150
}
