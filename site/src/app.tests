import test_tabs { TestColor, css, role, wait }
import ./cook { Cook, as_ordered, start, start_morning, too_few }

with test_tabs

test "a pulled side gets wider and clearer, and the sheet is tense until it has rested" {
  cook = start("Practice")
  expect cook.label(0) == "Tap for dough"
  cook.tap(cook.on(0))
  wait(200ms)
  expect cook.label(0) == "Ready to pull · 2.20 mm"
  expect cook.opacity(0, 55, 0) == 0 and cook.opacity(0, 25, 0) > 245

  cook.drag(cook.on(0, x: 44), cook.on(0, x: 80), hold: 500ms)
  wait(1s)
  expect cook.label(0).starts_with("Tense · 1.")
  expect cook.opacity(0, 55, 0) > 200 and cook.opacity(0, -55, 0) == 0
  expect cook.opacity(0, 25, 0) < cook.opacity(0, -25, 0) - 8
  wait(7s)
  expect cook.label(0).starts_with("Ready to pull · 1.")
}

test "three rounds with rests make a sheet that can be seen through" {
  set_time_limit(3m)
  cook = start("Practice")
  cook.tap(cook.layout.dough_tub)
  cook.stretch(0)

  // Each round widens the sheet by about 75%, and 2.2 mm divided three times by 1.75 is 0.41 mm.
  expect cook.label(0).starts_with("Thin enough · 0.4")
  expect 90 < cook.opacity(0, -60, 60) < 170
}

test "orders stack up, and each customer's patience runs down" {
  cook = start("Morning rush")
  wait(13s)
  expect cook.tab.texts(css(".tickets strong")) == ["Roti lembut", "Roti canai"]
  expect cook.tab.texts(css(".tickets span")) == ["3–5 layers", "pale", "6–9 layers", "golden"]
  expect cook.tab.attribute(css(".tickets li:first-child progress"), "value") == "107"
  expect cook.tab.count(css(".tickets :is(.to-come, .tip)")) == 0
}

test "raw dough and an empty seat are refused with a reason, and nothing is lost" {
  cook = start("Practice")
  cook.tap(cook.on(0))
  cook.drag(cook.on(0), cook.seat(0))
  expect cook.tab.texts(role(:status)) == ["Nobody wants raw dough. Fry it first."]
  cook.drag(cook.on(0), cook.on(4))
  cook.drag(cook.on(4), cook.seat(2))
  expect cook.tab.texts(role(:status)) == ["Nobody is waiting there."]
  expect cook.label(4) == "Top raw · under raw" and cook.text("#takings") == "RM 0.00"
}

// The color of the ruler under the torn face, and that of the map of layers, near their middles.
fn Cook.count_colors(self) -> List<TestColor> {
  [@plate_color(290.0, 408.0), @tab.color_at(css(".bill canvas"), 30, 26)]
}

test "a well made bread is torn open to show its four layers, and is paid for in full" {
  set_time_limit(3m)
  cook = start("Practice")
  cook.tap(cook.on(0))
  cook.stretch(0)
  cook.drag(cook.layout.oil_bowl, cook.on(0))
  cook.fold_in_quarters(0, 100)
  cook.fry(cook.on(0, x: 45, y: 45), 6s)
  cook.drag(cook.on(4), cook.seat(0))
  wait(1s)
  expect cook.tab.is_visible(role(:img, "5 of 5 stars"))
    and cook.tab.has_text(css("#pay"), "pays RM 1.50")
  expect cook.tab.texts(css(".effect")) == ["5 ★", "✓", "✓", "✓"]

  // The other two layers are the crusts.
  expect cook.inner_layers_shown(330.0) == 2
  expect cook.count_colors() == [as_ordered, as_ordered]
  cook.tab.click("Back to the stall")
  expect cook.text("#takings") == "RM 1.50" and cook.label(4) == ""
}

test "a poor bread is told what was wrong with it, and the stall waits meanwhile" {
  cook = start("Morning rush")
  cook.tap(cook.on(0))
  cook.fry(cook.on(0), 10s)
  cook.tap(cook.on(0))
  cook.drag(cook.on(0), cook.on(5))
  cook.drag(cook.on(4), cook.seat(0))
  expect cook.tab.texts(css(".bill dd:not(.effect)")) == [
    "0% of bites had 3–5",
    "2.20 mm a layer",
    "golden on both sides",
    "supple",
    "an edible bread always gets one star",
  ]
  expect cook.tab.texts(css(".effect")) == ["1 ★", "−4 ★", "−1 ★", "✓", "1 ★"]
  expect cook.tab.has_text(css("#pay"), "pays RM 0.30")
  wait(6s)
  expect cook.inner_layers_shown(330.0) == 0 and cook.count_colors() == [too_few, too_few]
  cook.keys("escape")
  expect cook.label(5) == "Top raw · under raw" and cook.text(".tickets strong") == "Roti canai"
}

test "a doughy bread gets one star, and its bill says why if that doesn't add up" {
  cook = start("Practice")
  (folds, remark, effects) =
    each((2, "So doughy!", "5 ★, −4 ★, ✓, ✓"), (0, "Where are my layers?", "1 ★, −4 ★, ✓, ✓, 1 ★"))
  cook.keys("d")
  for _ in 0..2 * folds { cook.keys("f") }
  cook.fry_by_keys(5s)
  cook.keys("s")
  expect cook.tab.is_visible(role(:img, "1 of 5 stars"))
    and cook.tab.has_text(css("#pay"), "pays RM 0.30")
  expect cook.tab.has_text(css(".bill blockquote"), remark)
  expect cook.tab.has_text(css(".bill"), "an edible bread always gets one star") == (folds == 0)
  expect cook.tab.texts(css(".effect")).join(", ") == effects
}

test "a morning ends with its breads and its takings, and the best is remembered" {
  set_time_limit(5m)
  cook = start("Morning rush")
  cook.tap(cook.on(0))
  cook.fry(cook.on(0), 5s)
  cook.drag(cook.on(4), cook.seat(0))
  cook.tab.click("Back to the stall")
  expect cook.text("#progress") == "Served 1 of 10"
  cook.hurry(7m)
  expect cook.text("#summary") == "You served 1 of 10 customers, and took RM 0.30."
  expect cook.text("#progress") == "Served 1 of 10 · 9 gave up"
  expect cook.text("#best") == "That is your best morning yet."
  cook.tab.click(css(".gallery button"))
  expect cook.tab.has_text(css("#pay"), "pays RM 0.30")
  cook.tab.click("Back")
  cook.tab.click("Another morning")
  expect cook.text("#takings") == "RM 0.00"
  wait(7m)
  expect cook.text("#best") == "Your best morning took RM 0.30."
  cook.tab.reload()
  expect cook.text("#best") == "Your best morning took RM 0.30."
}

test "Unfold takes back the last fold of the piece that was last touched" {
  cook = start("Practice")
  cook.tap(cook.on(0))
  expect not cook.tab.is_visible("Unfold")
  cook.fold_in_quarters(0, 40)
  cook.tap(cook.on(1))
  cook.fold_in_quarters(1, 40)
  cook.tap(cook.on(0))
  cook.tab.click("Unfold")
  expect [cook.label(0), cook.label(1)] == ["Folded · 2 layers", "Folded · 4 layers"]
  cook.tab.click("Unfold")
  expect cook.label(0).starts_with("Ready to pull") and not cook.tab.is_visible("Unfold")
  expect cook.tab.has_text(role(:status), "Drag an edge outward")
}

test "a yank tears a hole, says so, and slips from the hand" {
  cook = start("Practice")
  cook.tap(cook.on(0))
  cook.grab(cook.on(0, x: 44), cook.on(0, x: 260))
  wait(400ms)
  expect not cook.tab.has_text(role(:status), "It tore!")
  wait(1s)
  expect cook.tab.has_text(role(:status), "It tore!")

  // The pointer is still down, but the sheet is resting.
  wait(9s)
  expect cook.label(0).starts_with("Ready to pull")
}

test "a drag on the bare tray pulls nothing, and says where to start" {
  cook = start("Practice")
  cook.tap(cook.on(0))
  for from in [120.0, 86.0] {
    cook.drag(cook.on(0, x: from), cook.on(0, x: from + 12.0), hold: 1s)
    expect cook.label(0) == "Ready to pull · 2.20 mm"
    expect cook.text(".refused") == "To pull, start at the dough's edge."
    wait(4s)
  }

  cook.drag(cook.on(0, x: 66), cook.on(0, x: 78), hold: 1s)
  expect cook.label(0).starts_with("Tense · 1.") and cook.tab.count(css(".refused")) == 0
}

test "the sound can be turned off, and stays off" {
  cook = start("Practice")
  expect cook.tab.attribute("Sound", "aria-pressed") == "true"
  cook.tab.click("Sound")
  cook.tab.reload()
  cook.tab.click("Practice")
  expect cook.tab.attribute("Sound", "aria-pressed") == "false"
}

test "a family's order counts down, and the bill for its last bread has the tip apart" {
  set_time_limit(3m)
  cook = start_morning(:tuesday)
  order = ".tickets li:first-child :is(strong, .to-come, .tip)"
  expect cook.text(order) == "Roti lembut | 2 to come | Tip"
  cook.prepare([:lembut, :lembut])
  cook.keys("1 g 2 g")
  for keys in ["5 t 6 t", "5 s"] {
    wait(5s)
    cook.keys(keys)
  }

  expect cook.text("#pay").ends_with(" pays RM 1.50")
  expect cook.text("#tip") == ""
  cook.keys("escape")
  expect cook.text(order) == "Roti lembut | 1 to come | Tip"
  cook.drag(cook.on(5), cook.seat(0))
  expect cook.text("#pay").ends_with(" pays RM 1.50")
  expect cook.text("#tip") == "and tips RM 1.00"
  cook.keys("escape")
  expect cook.text("#takings") == "RM 4.00 of RM 10.00"
  expect cook.text(".tickets :is(strong, .to-come, .tip)") == "Roti canai | Tip"
}

test "an order stops offering its tip after a poor bread, or after a minute" {
  set_time_limit(2m)
  cook = start_morning(:tuesday)
  cook.keys("d g s escape")
  expect cook.text(".tickets :is(.to-come, .tip)") == "1 to come | No tip"
  wait(89s)
  expect cook.text(".tickets .tip") == "No tip | Tip | Tip"
  expect cook.tab.attribute(css(".tickets li:first-child progress"), "value") == "31"
  wait(2s)
  expect cook.text(".tickets .tip") == "No tip | No tip | Tip | Tip"
}
