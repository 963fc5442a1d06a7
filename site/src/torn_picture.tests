// What the picture of a served bread shows.
import test_tabs { css, wait }
import ./cook { Cook, as_ordered, start, too_many }

with test_tabs

// Serves a thin, golden bread that the keys have folded in half this many times. The order is for
// three to five layers. Each fold after the second leaves a step, where the round has no corner.
fn served_with(folds: Int) -> Cook {
  cook = start("Practice")
  cook.tap(cook.on(0))
  cook.stretch(0)
  cook.keys("o")
  for _ in 0..2 * folds { cook.keys("f") }
  cook.fry_by_keys(10s)
  cook.keys("s")
  wait(1s)
  cook
}

type Pixel = (Int, Int)

// The ink in the middle of the part of the ruler that is at `x`, in 36 by 30 of the canvas's
// pixels.
fn Cook.ink_of_numeral(self, x: F64) -> Set<Pixel> {
  color = @plate_color(x, 396.0)
  var left = x, right = x, ink = Set<Pixel>()
  while @plate_color(left, 396.0) == color { left -= 2.0 }
  while @plate_color(right, 396.0) == color { right += 2.0 }
  for row in 0..30 {
    for column in 0..36 {
      shown = @plate_color((left + right) / 2.0 + F64(column - 18) / 1.5, 398.3 + F64(row) / 1.5)
      if shown.g < 100 { ink.add((column, row)) }
    }
  }

  ink
}

// How many stretches of paper the ink cuts off from the rest.
fn holes_in(ink: Set<Pixel>) -> Int {
  var seen = copy ink, stretches = 0
  for start in List.filled_by(36 * 30, i => (i % 36, i / 36)) {
    if not seen.has(start) { stretches += 1 }
    var next: List<Pixel> = [start]
    while next.pop() is some((x, y)) {
      if seen.has((x, y)) or not (0 <= x < 36 and 0 <= y < 30) { continue }
      seen.add((x, y))
      next.extend([(x - 1, y), (x + 1, y), (x, y - 1), (x, y + 1)])
    }
  }

  stretches - 1
}

// The font is the machine's, so this goes by form. Only an 8 has two holes, and only a 4 has one
// hole and stands on its right half alone.
fn Cook.numeral_shown(self, x: F64) -> Str {
  ink = @ink_of_numeral(x)
  var left = 36, right = 0, bottom = 0
  for (column, row) in ink {
    left = min(left, column)
    right = max(right, column)
    bottom = max(bottom, row)
  }

  stands_right =
    not List.filled_by((left + right) / 2, column => (column, bottom)).any(it => ink.has(it))
  match (holes_in(ink), stands_right) {
    (2, false) => "8"
    (1, true) => "4"
    else => "another"
  }
}

test "three folds are torn open to show eight layers, and four beyond the last flap" {
  set_time_limit(3m)
  cook = served_with(3)
  expect [280.0, 560.0].map(x => 2 + cook.inner_layers_shown(x)) == [8, 4]
  expect [280.0, 560.0].map(x => cook.plate_color(x, 396.0)) == [too_many, as_ordered]
  expect [280.0, 560.0].map(x => cook.numeral_shown(x)) == ["8", "4"]
}

test "four folds are torn open to show sixteen layers, and then twelve" {
  set_time_limit(3m)
  cook = served_with(4)
  expect [240.0, 420.0].map(x => 2 + cook.inner_layers_shown(x)) == [16, 12]
  expect [30.0, 76.0].map(x => cook.tab.color_at(css(".bill canvas"), x, 60))
    == [too_many, as_ordered]
}

test "five folds are torn open to show every layer, none of which hides another" {
  set_time_limit(3m)
  cook = served_with(5)

  // Of the 32 leaves, four stop short of here.
  expect [270.0, 320.0, 380.0].map(x => 2 + cook.inner_layers_shown(x)) == [28, 28, 28]
}
