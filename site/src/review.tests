import ./bread { Bread }
import ./helpers { finish, folded_by, halved, overstretched, thin_sheet }
import ./queue { Customer }
import ./sheet { Sheet, driest }
import ./verdict { Dish, judge }

fn said(dish: Dish, bread: Bread) -> Text {
  remark(Serving { customer: Customer { who: :lim, dish }, bread, verdict: judge(dish, bread) })
}

test "a customer mentions the worst thing about the bread" {
  good = Bread { parcel: halved(thin_sheet(), 3), back: 600, face: 600 }
  expect said(:canai, good).starts_with("Sedap!")
  expect said(:berlapis, good).starts_with("Where are my layers?")
  expect said(:lembut, good).contains("so many folds")
  expect said(:garing, good).contains("I asked for crisp")
  expect said(:canai, Bread { ..good, dryness: driest }).contains("leathery")
  expect said(:canai, Bread { ..good, parcel: halved(Sheet(1), 3) }).contains("doughy")
  expect said(:lembut, Bread { ..good, face: 0 }).contains("raw")
  expect said(:lembut, Bread { ..good, back: 1200 }).contains("charcoal")
}

test "a bread of 0.68 mm is only a little thick" {
  var stall = overstretched()
  expect remark(finish(edit stall)) == "So close! It's only a little thick. Stretch it a bit more."
}

test "a bread with 71% of its bites right was close" {
  parcel = folded_by(thin_sheet(), [(:east, -12), (:south, 0)])
  bread = Bread { parcel, back: 250, face: 250 }
  expect judge(:lembut, bread).right_share == 71
  expect said(:lembut, bread) == "So close! Some bites need more layers. Fold a bit more over."
}
