import ./crease { Crease }
import ./helpers { pull_sides, wait }

test "the advice follows a bread from the tray to the scraps" {
  var kitchen = Kitchen(1)
  expect advice(kitchen, 0).starts_with("Tap a tray")
  kitchen.add_dough(0)
  expect advice(kitchen, 0).starts_with("Drag an edge outward")
  pull_sides(edit kitchen, 90.0, sides: [0])
  expect advice(kitchen, 0).starts_with("Now pull the sides")
  pull_sides(edit kitchen, 90.0, sides: [1, 2, 3, 4])
  expect advice(kitchen, 0).starts_with("It is tense all round")
  for reach in [112.0, 144.0] {
    wait(edit kitchen, 9s)
    pull_sides(edit kitchen, reach)
  }

  expect advice(kitchen, 0).starts_with("Thin enough")
  wait(edit kitchen, 8s)
  expect advice(kitchen, 0).starts_with("It is drying out")
  kitchen.oil(0)
  kitchen.fold(0, Crease { heading: :east, offset: 0 })
  expect advice(kitchen, 0).starts_with("Fold it again")
  kitchen.fold(0, Crease { heading: :south, offset: 0 })
  expect advice(kitchen, 0).starts_with("Fold until")
  kitchen.move(0, 4)
  wait(edit kitchen, 10s)
  expect advice(kitchen, 4).starts_with("Tap it to flip")
  kitchen.flip(4)
  expect advice(kitchen, 4).starts_with("When both sides")
  wait(edit kitchen, 22s)
  expect advice(kitchen, 4).starts_with("That is burnt")
}
