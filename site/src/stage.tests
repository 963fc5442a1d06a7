// What the orders say.
import test_tabs { css, wait }
import ./cook { start, start_morning }

with test_tabs

test "orders stack up, and each customer's patience runs down" {
  cook = start("Morning rush")
  wait(13s)
  expect cook.tab.texts(css(".tickets strong")) == ["Roti lembut", "Roti canai"]
  expect cook.tab.texts(css(".tickets span")) == ["3–5 layers", "pale", "6–9 layers", "golden"]
  expect cook.tab.attribute(css(".tickets li:first-child progress"), "value") == "107"
  expect cook.tab.count(css(".tickets :is(.to-come, .tip)")) == 0
}

test "a family's order counts down, and the bill for its last bread has the tip apart" {
  set_time_limit(3m)
  cook = start_morning(:tuesday)
  order = ".tickets li:first-child :is(strong, .to-come, .tip)"
  expect cook.text(order) == "Roti lembut | 2 to come | Tip"
  cook.prepare([:lembut, :lembut])
  cook.keys("1 g 2 g")
  for keys in ["5 t 6 t", "5 s"] {
    wait(5s)
    cook.keys(keys)
  }

  expect cook.text("#pay").ends_with(" pays RM 1.50")
  expect cook.text("#tip") == ""
  cook.keys("escape")
  expect cook.text(order) == "Roti lembut | 1 to come | Tip"
  cook.drag(cook.on(5), cook.seat(0))
  expect cook.text("#pay").ends_with(" pays RM 1.50")
  expect cook.text("#tip") == "and tips RM 1.00"
  cook.keys("escape")
  expect cook.text("#takings") == "RM 4.00 of RM 10.00"
  expect cook.text(".tickets :is(strong, .to-come, .tip)") == "Roti canai | Tip"
}

test "an order stops offering its tip after a poor bread, or after a minute" {
  set_time_limit(2m)
  cook = start_morning(:tuesday)
  cook.keys("d g s escape")
  expect cook.text(".tickets :is(.to-come, .tip)") == "1 to come | No tip"
  wait(89s)
  expect cook.text(".tickets .tip") == "No tip | Tip | Tip"
  expect cook.tab.attribute(css(".tickets li:first-child progress"), "value") == "31"
  wait(2s)
  expect cook.text(".tickets .tip") == "No tip | No tip | Tip | Tip"
}
