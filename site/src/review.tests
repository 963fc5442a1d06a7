import ./bread { Bread }
import ./helpers { halved, thin_sheet }
import ./queue { Customer }
import ./sheet { Sheet, driest }
import ./verdict { Dish, judge }

fn said(dish: Dish, bread: Bread) -> Text {
  remark(Serving { customer: Customer { who: :lim, dish }, bread, verdict: judge(dish, bread) })
}

test "a customer mentions the worst thing about the bread" {
  good = Bread { parcel: halved(thin_sheet(), 3), back: 600, face: 600 }
  expect said(:canai, good).starts_with("Sedap!")
  expect said(:berlapis, good).starts_with("Where are my layers?")
  expect said(:lembut, good).contains("so many folds")
  expect said(:garing, good).contains("I asked for crisp")
  expect said(:canai, Bread { ..good, dryness: driest }).contains("leathery")
  expect said(:canai, Bread { ..good, parcel: halved(Sheet(1), 3) }).contains("doughy")
  expect said(:lembut, Bread { ..good, face: 0 }).contains("raw")
  expect said(:lembut, Bread { ..good, back: 1200 }).contains("charcoal")
}
