// A served bread's card, with its bill and "Make another".
import test_tabs { TestColor, css, role, wait }
import ./cook { Cook, as_ordered, start, start_morning, start_on_phone, too_few }

with test_tabs

// The color of the ruler under the torn face, and that of the map of layers, near their middles.
fn Cook.count_colors(self) -> List<TestColor> {
  [@plate_color(290.0, 408.0), @tab.color_at(css(".bill canvas"), 30, 26)]
}

test "a well made bread is torn open to show its four layers, and is paid for in full" {
  set_time_limit(3m)
  cook = start("Practice")
  cook.tap(cook.on(0))
  cook.stretch(0)
  cook.drag(cook.layout.oil_bowl, cook.on(0))
  cook.fold_in_quarters(0, 100)
  cook.fry(cook.on(0, x: 45, y: 45), 6s)
  cook.drag(cook.on(4), cook.seat(0))
  wait(1s)
  expect cook.tab.is_visible(role(:img, "5 of 5 stars"))
    and cook.tab.has_text(css("#pay"), "pays RM 1.50")
  expect cook.tab.texts(css(".effect")) == ["5 ★", "✓", "✓", "✓"]

  // The other two layers are the crusts.
  expect cook.inner_layers_shown(330.0) == 2
  expect cook.count_colors() == [as_ordered, as_ordered]
  cook.tab.click("Back to the stall")
  expect cook.text("#takings") == "RM 1.50" and cook.label(4) == ""
}

test "a poor bread is told what was wrong with it, and the stall waits meanwhile" {
  cook = start("Morning rush")
  cook.tap(cook.on(0))
  cook.fry(cook.on(0), 10s)
  cook.tap(cook.on(0))
  cook.drag(cook.on(0), cook.on(5))
  cook.drag(cook.on(4), cook.seat(0))
  expect cook.tab.texts(css(".bill dd:not(.effect)")) == [
    "0% of bites had 3–5",
    "2.20 mm a layer",
    "golden on both sides",
    "supple",
    "an edible bread always gets one star",
  ]
  expect cook.tab.texts(css(".effect")) == ["1 ★", "−4 ★", "−1 ★", "✓", "1 ★"]
  expect cook.tab.has_text(css("#pay"), "pays RM 0.30")
  wait(6s)
  expect cook.inner_layers_shown(330.0) == 0 and cook.count_colors() == [too_few, too_few]
  cook.keys("escape")
  expect cook.label(5) == "Top raw · under raw" and cook.text(".tickets strong") == "Roti canai"
}

test "a doughy bread gets one star, and its bill says why if that doesn't add up" {
  cook = start("Practice")
  (folds, remark, effects) =
    each((2, "So doughy!", "5 ★, −4 ★, ✓, ✓"), (0, "Where are my layers?", "1 ★, −4 ★, ✓, ✓, 1 ★"))
  cook.keys("d")
  for _ in 0..2 * folds { cook.keys("f") }
  cook.fry_by_keys(5s)
  cook.keys("s")
  expect cook.tab.is_visible(role(:img, "1 of 5 stars"))
    and cook.tab.has_text(css("#pay"), "pays RM 0.30")
  expect cook.tab.has_text(css(".bill blockquote"), remark)
  expect cook.tab.has_text(css(".bill"), "an edible bread always gets one star") == (folds == 0)
  expect cook.tab.texts(css(".effect")).join(", ") == effects
}

fn Cook.buttons(self) -> Text { @text(".tasting button") }

const both_buttons = "Back to the stall | Make another"

test "Make another repays the customer and seats them again, and a perfect bread has no such button" {
  set_time_limit(3m)
  cook = start("Morning rush")
  wait(1s)
  order = cook.text(".tickets li :is(small, strong)")
  cook.serve_flat_bread()
  expect cook.text("#progress, #takings") == "Served 1 of 10 | RM 0.30"
  expect cook.buttons() == both_buttons

  // The stall waits while the cook makes up their mind.
  wait(5s)
  cook.tab.click("Make another")
  expect cook.tab.count(css("dialog")) == 0
  expect cook.text("#progress, #takings") == "Served 0 of 10 | RM 0.00"
  expect [0, 1, 2, 3].all(tray => cook.label(tray) == "Tap for dough")
  expect cook.label(4) == "" and cook.label(5) == ""
  expect cook.text(".tickets li :is(small, strong)") == order and order.ends_with("Roti lembut")
  expect cook.text(".tickets .place-number") == "7"
  expect cook.tab.attribute(css(".tickets progress"), "value") == "109"

  cook.prepare([:lembut])
  cook.fry_by_keys(5s)
  cook.keys("7")
  expect cook.tab.is_visible(role(:img, "5 of 5 stars")) and cook.buttons() == "Back to the stall"
  cook.keys("escape")
  expect cook.text("#progress, #takings") == "Served 1 of 10 | RM 1.50"
  expect cook.text(".tickets .place-number") == "8 | 9"
}

test "a family's order counts a bread again once it is taken back, and allows that only once" {
  set_time_limit(2m)
  cook = start_morning(:tuesday)
  cook.keys("d g s")
  cook.tab.click("Make another")
  expect cook.text("#takings, .tickets :is(.to-come, .tip)")
    == "RM 0.00 of RM 10.00 | 2 to come | No tip"
  for _ in 0..2 {
    cook.serve_flat_bread()
    expect cook.buttons() == "Back to the stall"
    cook.keys("escape")
  }

  expect cook.text("#takings, .tickets li") == "RM 0.60 of RM 10.00"
  cook.serve_flat_bread()
  expect cook.buttons() == both_buttons
}

test "Enter and Escape keep the sale, and the keys alone can take it back" {
  (keys, takings, waiting) =
    each(("enter", "RM 0.30", 0), ("escape", "RM 0.30", 0), ("tab enter", "RM 0.00", 1))
  cook = start("Practice")
  cook.serve_flat_bread()
  expect cook.tab.is_focused("Back to the stall")
  cook.keys(keys)
  expect cook.text("#takings") == takings and cook.tab.count(css(".tickets li")) == waiting
  cook.keys("1 d")
  expect cook.label(0).starts_with("Ready to pull")
}

test "a double click takes back only one bread" {
  cook = start_morning(:friday)
  cook.serve_flat_bread()
  cook.keys("escape d g s")
  cook.tab.double_click("Make another")
  expect cook.text("#takings, .to-come") == "RM 0.30 of RM 27.00 | 2 to come"
  expect cook.tab.count(role(:alert)) == 0
}

test "a finger can take a bread back" {
  cook = start_on_phone()
  cook.serve_flat_bread()
  expect cook.text("#takings") == "RM 0.30"
  cook.tab.tap("Make another")
  expect cook.text("#takings, .tickets strong") == "RM 0.00 | Roti lembut"
}
