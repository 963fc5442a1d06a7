import ./bread { Bread }
import ./helpers {
  fold_fry_and_serve, folded_by, go_round, halved, overstretched, thin_sheet, wait,
}
import ./queue { Customer }
import ./sheet { Sheet, driest }
import ./verdict { Dish, judge }

fn said(dish: Dish, bread: Bread) -> Text {
  remark(Serving { customer: Customer { who: :lim, dish }, bread, verdict: judge(dish, bread) })
}

test "a customer mentions the worst thing about the bread" {
  good = Bread { parcel: halved(thin_sheet(), 3), back: 600, face: 600 }
  expect said(:canai, good).starts_with("Sedap!")
  expect said(:berlapis, good).starts_with("Where are my layers?")
  expect said(:lembut, good).contains("so many folds")
  expect said(:garing, good).contains("I asked for crisp")
  expect said(:canai, Bread { ..good, dryness: driest }).contains("leathery")
  expect said(:canai, Bread { ..good, parcel: halved(Sheet(1), 3) }).contains("doughy")
  expect said(:lembut, Bread { ..good, face: 0 }).contains("raw")
  expect said(:lembut, Bread { ..good, back: 1200 }).contains("charcoal")
}

test "a bread of 0.68 mm is only a little thick" {
  var stall = overstretched()
  expect remark(fold_fry_and_serve(edit stall))
    == "So close! It's only a little thick. Stretch it a bit more."
}

test "a bread with 71% of its bites right was close" {
  parcel = folded_by(thin_sheet(), [(:east, -12), (:south, 0)])
  bread = Bread { parcel, back: 250, face: 250 }
  expect judge(:lembut, bread).right_share == 71
  expect said(:lembut, bread) == "So close! Some bites need more layers. Fold a bit more over."
}

// Roti lembut at each of the four thicknesses, with folds that range from far too little to far too
// much. Each is served supple and dry, and with its face raw, pale, golden and burnt.
fn all_kinds() -> List<Serving> {
  var servings = List<Serving>(), sheet = Sheet(1)
  for _ in 0..4 {
    at = List.filled_by(16, i => (sheet.radius(0) * F64(i) / 20.0).to_int_clamped())
    too_few = at.map(x => folded_by(sheet, [(:east, -x), (:south, 0)]))
    too_many = at.map(x => folded_by(sheet, [(:east, 0), (:south, 0), (:east, x + 3)]))
    for parcel in too_few + too_many {
      for dryness in [0, driest] {
        for face in [0, 250, 600, 1200] {
          bread = Bread { parcel, dryness, back: 250, face }
          customer = Customer { who: :lim, dish: :lembut }
          servings.push(Serving { customer, bread, verdict: judge(:lembut, bread) })
        }
      }
    }

    go_round(edit sheet)
    wait(edit sheet, 9s)
  }

  servings
}

test "a customer says that it was close just when the fault that they mention cost one star" {
  var costs = Set<(Int, Int)>()
  for serving in all_kinds().filter(it => it.verdict.is_edible) {
    (thickness, layers) = (serving.verdict.lost_to_thickness, 5 - serving.verdict.layer_stars)
    costs.add((thickness, layers))
    words = remark(serving)
    expect words.contains("close") == (max(thickness, layers) == 1)
    if not words.contains("close") { continue }
    wrong = serving.bread.parcel.bites.filter(bite => bite.layers is not 3..=5)
    are_mostly_flat = wrong.count(bite => bite.layers < 3) * 2 >= wrong.size
    expect words.contains(match (layers, are_mostly_flat) {
      (0, _) => "Stretch it a bit more"
      (_, true) => "Fold a bit more"
      else => "Fold a bit less"
    })
  }

  expect costs.size == 4 * 5
}

test "a sold bread's bill adds up to its stars, or else says why not" {
  for serving in all_kinds() {
    bill = findings(serving)
    total = bill[..4].sum(line => line.effect.replace("−", "-").cut(' ').0.to_int() else 0)
    expect bill.any(line => line.detail.contains("always gets one star"))
      == (serving.verdict.pay > 0 and total != serving.verdict.stars)
  }
}

test "a rush's heading goes by its takings" {
  for (least, most, title) in [
    (0, 0, "A quiet morning"),
    (30, 790, "Still learning the dough"),
    (800, 1490, "A decent breakfast"),
    (1500, 1990, "The regulars will be back"),
    (2000, 2200, "Raja roti!"),
  ] {
    expect title_for(least) == title and title_for(most) == title
  }
}
