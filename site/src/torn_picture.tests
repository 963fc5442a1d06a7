import test_tabs { css, wait }
import ./cook { Cook, as_ordered, start, too_many }

with test_tabs

// Serves a thin, golden bread that the keys have folded in half this many times. The order is for
// three to five layers. Each fold after the second leaves a step, where the round has no corner.
fn served_with(folds: Int) -> Cook {
  cook = start("Practice")
  cook.tap(cook.on(0))
  cook.stretch(0)
  cook.tab.press("o")
  for _ in 0..2 * folds { cook.tab.press("f") }
  for key in ["g", "t"] {
    cook.tab.press(key)
    wait(10s)
  }

  cook.tab.press("s")
  wait(1s)
  cook
}

test "three folds are torn open to show eight layers, and four beyond the last flap" {
  set_time_limit(3m)
  cook = served_with(3)
  expect [280.0, 560.0].map(x => 2 + cook.inner_layers_shown(x)) == [8, 4]
  expect [280.0, 560.0].map(x => cook.plate_color(x, 396.0)) == [too_many, as_ordered]
}

test "four folds are torn open to show sixteen layers, and then twelve" {
  set_time_limit(3m)
  cook = served_with(4)
  expect [240.0, 420.0].map(x => 2 + cook.inner_layers_shown(x)) == [16, 12]
  expect [30.0, 76.0].map(x => cook.tab.color_at(css(".bill canvas"), x, 60))
    == [too_many, as_ordered]
}

test "five folds are torn open to show every layer, none of which hides another" {
  set_time_limit(3m)
  cook = served_with(5)

  // Of the 32 leaves, four stop short of here.
  expect [270.0, 320.0, 380.0].map(x => 2 + cook.inner_layers_shown(x)) == [28, 28, 28]
}
