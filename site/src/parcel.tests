import ./crease { Heading }
import ./helpers { folded_at_random, folded_by, one_tick, ragged_sheet, thin_sheet, tug }
import ./piles { piles_of }
import ./sheet { Sheet }

// A new round, which is 46 units in radius, with these folds.
fn round_with(folds: [(Heading, Int)]) -> Parcel { folded_by(Sheet(1), folds) }

fn count_at(parcel: Parcel, x: Int, y: Int) -> Int { parcel.layers_at(Point { x, y }).size }

test "a flap doubles only what it covers" {
  // The edge at -46 comes over a crease at -20, and lands at 6.
  parcel = round_with([(:east, -20)])
  expect [-30, -19, 5, 7, 45, 47].map(x => count_at(parcel, x, 0)) == [0, 2, 2, 1, 1, 0]
}

test "each fold in half doubles the layers" {
  expect round_with([]).usual_layers() == (1, 1)
  expect round_with([(:east, 0)]).usual_layers() == (2, 2)
  expect round_with([(:east, 0), (:north, 0)]).usual_layers() == (4, 4)
  expect round_with([(:east, 0), (:north, 0), (:south_east, 0)]).usual_layers() == (8, 8)
}

test "two folds in half are called four layers, however the round was patted out" (seed: u16) {
  for round in [888_722, Int(seed)] {
    expect folded_by(Sheet(round, wobble: 0.05), [(:east, 0), (:south, 0)]).usual_layers() == (4, 4)
  }
}

test "folding in thirds both ways makes nine layers in the middle" {
  parcel = round_with([(:east, -15), (:west, -15), (:south, -15), (:north, -15)])
  expect count_at(parcel, 0, 0) == 9

  // A round has no corners, so only a twentieth of the parcel gets all nine.
  expect parcel.usual_layers() == (7, 8)
  expect parcel.layer_microns() == 2200
}

test "the layers are listed from the bottom up, and a flap arrives upside down" {
  parcel = round_with([(:east, 0), (:south, 0)])
  expect parcel.layers_at(Point { x: 5, y: 9 }).map(point => (point.x, point.y))
    == [(5, 9), (-5, 9), (-5, -9), (5, -9)]
}

test "a hole is a missing layer wherever it is folded to" {
  var sheet = Sheet(1)
  while sheet.torn_count() == 0 { tug(edit sheet, 0.0, 200.0, one_tick) }
  shape = Shape(sheet)
  hole = Point.nearest(shape.holes[0].center)
  crease = Crease { heading: :west, offset: -(hole.x / 2) }
  expect Parcel(shape, []).layers_at(hole) == []
  expect Parcel(shape, [crease]).layers_at(crease.mirror(hole)) == [crease.mirror(hole)]
}

test "a fold that misses the dough, or takes all of it, is refused" {
  parcel = round_with([])
  allowed =
    [-60, -45, -30, 30, 45].map(offset => parcel.can_fold(Crease { heading: :east, offset }))
  expect allowed == [false, false, true, true, false]
}

test "a drag puts the crease halfway along it" {
  expect Crease.between(Vector { x: -90.0, y: 5.0 }, Vector { x: 30.0, y: -8.0 })
    == Crease { heading: :east, offset: -30 }
  expect Crease.between(Vector { x: 60.0, y: 60.0 }, Vector { x: -20.0, y: -20.0 })
    == Crease { heading: :north_west, offset: -40 }
}

type Offset = Int where -40 <= it <= 40

test "the bounds leave out none of the dough" (
  first: (Heading, Offset),
  second: (Heading, Offset),
) {
  parcel = round_with([first, second])
  for degrees in 0..360 by 5 {
    var point = Point.nearest(Vector.polar(F64(degrees).to_radians(), 44.0))
    for crease in parcel.creases { point = crease.carry(point) }
    expect parcel.bounds.left <= point.x <= parcel.bounds.right
    expect parcel.bounds.top <= point.y <= parcel.bounds.bottom
  }
}

test "the bites of a folded sheet add up to the flat sheet" {
  flat = Parcel(Shape(thin_sheet()), [])
  folded = flat
    .folded(Crease { heading: :east, offset: -30 })
    .folded(Crease { heading: :north, offset: -11 })
  expect (F64(folded.bites.sum(bite => bite.layers)) / F64(flat.bites.size)).is_near(1.0, 0.03)
}

fn expect_plain_layers(parcel: Parcel) {
  (piles, bounds) = (piles_of(parcel), parcel.bounds)
  for point, pile in piles {
    expect bounds.left <= point.x <= bounds.right and bounds.top <= point.y <= bounds.bottom
    expect parcel.layers_at(point) == pile.layers
  }

  for bite in parcel.bites {
    pile = piles.get(bite.at) else panic("a bite has dough")
    expect not pile.is_bent and bite.layers == pile.layers.size
  }

  // The thickness that is judged is that of the layers that are really there. A hole's oval also
  // takes a little of the thin dough beside it.
  layers = piles.values().flat_map(pile => pile.layers)
  average = F64(layers.sum(origin => microns_at(parcel.shape, origin))) / F64(layers.size)
  allowed = if parcel.shape.holes.is_empty() { 0.02 } else { 0.04 }
  expect (average / F64(parcel.layer_microns())).is_near(1.0, allowed)
}

test "every point has the layers of a plain model, in the same order, and is within the bounds" {
  set_time_limit(2m)
  for sheet in [Sheet(2, wobble: 0.05), ragged_sheet(), thin_sheet()] {
    for seed in 0..6 { expect_plain_layers(folded_at_random(sheet, seed)) }
  }
}

test "the bounds take in an edge that pokes out between the points that they are found from" {
  set_time_limit(2m)

  // A margin that was one unit less missed part of the sheets from seeds 61, 96 and 115.
  for seed in 0..120 {
    var sheet = Sheet(seed, wobble: 0.05)
    tug(edit sheet, F64(seed), 60.0, 600ms)
    parcel = folded_by(sheet, [])
    Bounds { left, top, right, bottom } = parcel.bounds
    for along in -132..=132 {
      for (x, y) in [(left - 1, along), (right + 1, along), (along, top - 1), (along, bottom + 1)] {
        expect count_at(parcel, x, y) == 0
      }
    }
  }
}

test "a crease ends where there is no dough to bend" {
  // The second crease runs on to (-9, 9), where there is no dough for the third to bring to (9, 9).
  parcel = round_with([(:east, 0), (:south_east, 0), (:east, 0)])
  expect is_on_a_crease(parcel.shape, parcel.creases, Point { x: 9, y: -9 })
  expect not is_on_a_crease(parcel.shape, parcel.creases, Point { x: 9, y: 9 })

  // The first crease is only 44 units long, and the second fold lays it on the line x = 0.
  tucked = round_with([(:east, -40), (:east, -20)])
  expect [10, 40].map(y => is_on_a_crease(tucked.shape, tucked.creases, Point { x: 0, y }))
    == [true, false]
}

test "a fold that would leave nothing but creases is refused" {
  rope = folded_by(Sheet(1, wobble: 0.05), [(:south, 2), (:south, 24), (:north, -37), (:south, 31)])
  expect not rope.can_fold(Crease { heading: :south, offset: 35 })
  expect rope.can_fold(Crease { heading: :east, offset: 0 })
}
