import ./crease { Crease }
import ./helpers {
  folded_at_random, folded_by, halved, one_tick, ragged_sheet, thin_sheet, tug, wait,
}
import ./kitchen { Piece }
import ./parcel { Parcel }
import ./piles { piles_of }
import ./shape { Shape }
import ./sheet { Sheet }
import ./status { status_of }

// Twelve seconds on each side is golden.
fn golden(sheet: Sheet, folds: Int) -> Bread {
  Bread { parcel: halved(sheet, folds), back: 600, face: 600 }
}

test "eight thin, golden layers are a perfect roti canai" {
  verdict = judge(:canai, golden(thin_sheet(), 3))
  expect verdict.right_share >= 85 and verdict.stars == 5 and verdict.pay == 200
}

test "the same bread disappoints someone who ordered other layers" {
  verdict = judge(:berlapis, golden(thin_sheet(), 3))
  expect verdict.right_share == 0 and verdict.stars == 1 and verdict.pay == 60
}

test "folding a round that was never stretched gets the layers, but they are doughy" {
  verdict = judge(:canai, golden(Sheet(1), 3))
  expect verdict.layer_stars == 5 and verdict.lost_to_thickness == 4 and verdict.stars == 1
}

test "the wrong shade on either side costs a star, and so does dry dough" {
  good = golden(thin_sheet(), 3)
  expect judge(:canai, Bread { ..good, face: 449 }).stars == 4
  expect judge(:canai, Bread { ..good, back: 750 }).stars == 4
  expect judge(:canai, Bread { ..good, back: 450, face: 749 }).stars == 5
  expect judge(:canai, Bread { ..good, dryness: too_dry }).stars == 4
  expect judge(:canai, Bread { ..good, dryness: too_dry, face: 449 }).pay == 120
}

test "only the side that is down browns" {
  var bread = Bread { parcel: halved(Sheet(1), 0) }
  for _ in 0..500 { bread.fry() }
  expect (shade_of(bread.back), shade_of(bread.face)) == (:golden, :raw)
  expect judge(:canai, bread).stars == 0
  bread.is_flipped = true
  for _ in 0..2000 { bread.fry() }
  expect (shade_of(bread.top_side()), shade_of(bread.underside())) == (:golden, :burnt)
}

expect [500, 501, 750, 751, 1200, 1201].map(thickness_penalty) == [0, 1, 1, 2, 2, 4]
expect ringgit(0) == "RM 0.00" and ringgit(1205) == "RM 12.05"

test "every dish on the menu can earn five stars" {
  // The sheet is about 120 units in radius.
  thirds = [Crease { heading: :east, offset: -41 }, Crease { heading: :west, offset: -41 }]
  more_thirds = [Crease { heading: :south, offset: -41 }, Crease { heading: :north, offset: -41 }]
  square = Parcel(Shape(thin_sheet()), thirds[..] + more_thirds)
  recipes = [
    (Dish.lembut, halved(thin_sheet(), 2), 300),
    (Dish.canai, square, 600),
    (Dish.garing, halved(thin_sheet(), 2), 900),
    (Dish.berlapis, square.folded(Crease { heading: :east, offset: 0 }), 600),
  ]

  for (dish, parcel, browning) in recipes {
    expect judge(dish, Bread { parcel, back: browning, face: browning }).stars == 5
  }
}

// The most that any customer's share of right bites is off from the share over the whole bread.
fn share_error(parcel: Parcel) -> Int {
  counts = piles_of(parcel).values().filter(pile => not pile.is_bent).map(pile => pile.layers.size)
  var worst = 0
  for dish in Dish.all {
    whole = counts.count(layers => dish.fewest <= layers <= dish.most) * 100 / counts.size
    worst = max(worst, (judge(dish, Bread { parcel }).right_share - whole).abs())
  }

  worst
}

test "the share that a customer reports is close to the share over the whole bread" {
  set_time_limit(2m)

  // A small bread has fewer bites, so its share is rougher.
  for (sheet, allowed) in [(thin_sheet(), 2), (ragged_sheet(), 4), (Sheet(2, wobble: 0.05), 8)] {
    for seed in 0..12 { expect share_error(folded_at_random(sheet, seed)) <= allowed }
  }
}

// With bites on an upright grid, these were off by 22 and 28 points, which is more than a star.
test "a bread that is folded into narrow strips is judged on all of them" {
  thin = folded_by(thin_sheet(), [(:east, 9), (:west, -37), (:east, -9), (:west, -11), (:west, 0)])
  thick = folded_by(Sheet(1, wobble: 0.05), [
    (:west, -7), (:west, -4), (:west, 10), (:east, -13), (:east, 1),
  ])
  expect share_error(thin) <= 2 and share_error(thick) <= 8
}

test "a sheet whose label says that it is thin enough loses no star for being doughy" {
  // The sheet is whole or torn, and is eased out until its label turns.
  var sheet = Sheet(1, wobble: 0.05), side = 0.0
  tug(edit sheet, 0.0, 500.0, each(0s, 1.2s))
  while status_of(Piece { id: 1, state: :flat(sheet) }, 0, :usual)?.text.starts_with("Thin")
      != true {
    wait(edit sheet, 1s)
    tug(edit sheet, side, 40.0, one_tick)
    side += 2.4
  }

  for folds in 2..=4 {
    expect judge(:canai, golden(sheet, folds)).lost_to_thickness == 0
  }
}

test "a parcel that earns only four stars for its layers isn't labeled as the order's match" {
  parcel = folded_by(thin_sheet(), [(:east, -30), (:south, 0), (:east, 70)])
  expect judge(:lembut, Bread { parcel }).layer_stars == 4
  (fewest, most) = parcel.usual_layers()
  expect fewest < 3 or most > 5
}
