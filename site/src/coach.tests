import ./crease { Crease }
import ./kitchen { Hold }
import ./vector { Vector }

fn Kitchen.wait(edit self, ticks: Int, hold: Hold? = none) {
  for _ in 0..ticks { @tick(hold) }
}

fn Kitchen.pull_sides(edit self, sides: [Int], reach: F64) {
  for side in sides {
    @wait(20, hold: Hold { place: 0, pulling_to: Vector.polar(F64(side) * 1.257, reach) })
  }
}

test "the advice follows a bread from the tray to the scraps" {
  var kitchen = Kitchen(1)
  expect advice(kitchen, 0).starts_with("Tap a tray")
  kitchen.add_dough(0)
  expect advice(kitchen, 0).starts_with("Drag an edge outward")
  kitchen.pull_sides([0], 90.0)
  expect advice(kitchen, 0).starts_with("Now pull the sides")
  kitchen.pull_sides([1, 2, 3, 4], 90.0)
  expect advice(kitchen, 0).starts_with("It is tense all round")
  for reach in [112.0, 144.0] {
    kitchen.wait(450)
    kitchen.pull_sides([0, 1, 2, 3, 4], reach)
  }

  expect advice(kitchen, 0).starts_with("Thin enough")
  kitchen.wait(400)
  expect advice(kitchen, 0).starts_with("It is drying out")
  kitchen.oil(0)
  kitchen.fold(0, Crease { heading: :east, offset: 0 })
  expect advice(kitchen, 0).starts_with("Fold it again")
  kitchen.fold(0, Crease { heading: :south, offset: 0 })
  expect advice(kitchen, 0).starts_with("Fold until")
  kitchen.move(0, 4)
  kitchen.wait(500)
  expect advice(kitchen, 4).starts_with("Tap it to flip")
  kitchen.flip(4)
  expect advice(kitchen, 4).starts_with("When both sides")
  kitchen.wait(1100)
  expect advice(kitchen, 4).starts_with("That is burnt")
}
