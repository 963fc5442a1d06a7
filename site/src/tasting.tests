import test_tabs { css, role, wait }
import ./cook { Cook, start, start_morning, start_on_phone }

with test_tabs

fn Cook.buttons(self) -> Text { @text(".tasting button") }

const both_buttons = "Back to the stall | Make another"

test "Make another repays the customer and seats them again, and a perfect bread has no such button" {
  set_time_limit(3m)
  cook = start("Morning rush")
  wait(1s)
  order = cook.text(".tickets li :is(small, strong)")
  cook.serve_flat_bread()
  expect cook.text("#progress, #takings") == "Served 1 of 10 | RM 0.30"
  expect cook.buttons() == both_buttons

  // The stall waits while the cook makes up their mind.
  wait(5s)
  cook.tab.click("Make another")
  expect cook.tab.count(css("dialog")) == 0
  expect cook.text("#progress, #takings") == "Served 0 of 10 | RM 0.00"
  expect [0, 1, 2, 3].all(tray => cook.label(tray) == "Tap for dough")
  expect cook.label(4) == "" and cook.label(5) == ""
  expect cook.text(".tickets li :is(small, strong)") == order and order.ends_with("Roti lembut")
  expect cook.text(".tickets .place-number") == "7"
  expect cook.tab.attribute(css(".tickets progress"), "value") == "109"

  cook.prepare([:lembut])
  cook.fry_by_keys(5s)
  cook.keys("7")
  expect cook.tab.is_visible(role(:img, "5 of 5 stars")) and cook.buttons() == "Back to the stall"
  cook.keys("escape")
  expect cook.text("#progress, #takings") == "Served 1 of 10 | RM 1.50"
  expect cook.text(".tickets .place-number") == "8 | 9"
}

test "a family's order counts a bread again once it is taken back, and allows that only once" {
  set_time_limit(2m)
  cook = start_morning(:tuesday)
  cook.keys("d g s")
  cook.tab.click("Make another")
  expect cook.text("#takings, .tickets :is(.to-come, .tip)")
    == "RM 0.00 of RM 10.00 | 2 to come | No tip"
  for _ in 0..2 {
    cook.serve_flat_bread()
    expect cook.buttons() == "Back to the stall"
    cook.keys("escape")
  }

  expect cook.text("#takings, .tickets li") == "RM 0.60 of RM 10.00"
  cook.serve_flat_bread()
  expect cook.buttons() == both_buttons
}

test "Enter and Escape keep the sale, and the keys alone can take it back" {
  (keys, takings, waiting) =
    each(("enter", "RM 0.30", 0), ("escape", "RM 0.30", 0), ("tab enter", "RM 0.00", 1))
  cook = start("Practice")
  cook.serve_flat_bread()
  expect cook.tab.is_focused("Back to the stall")
  cook.keys(keys)
  expect cook.text("#takings") == takings and cook.tab.count(css(".tickets li")) == waiting
  cook.keys("1 d")
  expect cook.label(0).starts_with("Ready to pull")
}

test "a double click takes back only one bread" {
  cook = start_morning(:friday)
  cook.serve_flat_bread()
  cook.keys("escape d g s")
  cook.tab.double_click("Make another")
  expect cook.text("#takings, .to-come") == "RM 0.30 of RM 27.00 | 2 to come"
  expect cook.tab.count(role(:alert)) == 0
}

test "a finger can take a bread back" {
  cook = start_on_phone()
  cook.serve_flat_bread()
  expect cook.text("#takings") == "RM 0.30"
  cook.tab.tap("Make another")
  expect cook.text("#takings, .tickets strong") == "RM 0.00 | Roti lembut"
}
