// The notices and the advice under the stall.
import test_tabs { css, role, wait }
import ./cook { start }

with test_tabs

test "raw dough and an empty seat are refused with a reason, and nothing is lost" {
  cook = start("Practice")
  cook.tap(cook.on(0))
  cook.drag(cook.on(0), cook.seat(0))
  expect cook.tab.texts(role(:status)) == ["Nobody wants raw dough. Fry it first."]
  cook.drag(cook.on(0), cook.on(4))
  cook.drag(cook.on(4), cook.seat(2))
  expect cook.tab.texts(role(:status)) == ["Nobody is waiting there."]
  expect cook.label(4) == "Top raw · under raw" and cook.text("#takings") == "RM 0.00"
}

test "a yank tears a hole, says so, and slips from the hand" {
  cook = start("Practice")
  cook.tap(cook.on(0))
  cook.grab(cook.on(0, x: 44), cook.on(0, x: 260))
  wait(400ms)
  expect not cook.tab.has_text(role(:status), "It tore!")
  wait(1s)
  expect cook.tab.has_text(role(:status), "It tore!")

  // The pointer is still down, but the sheet is resting.
  wait(9s)
  expect cook.label(0).starts_with("Ready to pull")
}

test "a drag on the bare tray pulls nothing, and says where to start" {
  cook = start("Practice")
  cook.tap(cook.on(0))
  for from in [120.0, 86.0] {
    cook.drag(cook.on(0, x: from), cook.on(0, x: from + 12.0), hold: 1s)
    expect cook.label(0) == "Ready to pull · 2.20 mm"
    expect cook.text(".refused") == "To pull, start at the dough's edge."
    wait(4s)
  }

  cook.drag(cook.on(0, x: 66), cook.on(0, x: 78), hold: 1s)
  expect cook.label(0).starts_with("Tense · 1.") and cook.tab.count(css(".refused")) == 0
}

test "a refusal takes the place of the advice, until four seconds after the latest" {
  cook = start("Practice")
  cook.keys("d g d g d g")
  expect cook.text(".refused") == "The griddle is full."
  expect cook.label(0) == "Ready to pull · 2.20 mm"
  cook.keys("u")
  expect cook.text(".refused") == "That has no folds to undo."
  cook.keys("d d d")
  expect cook.text(".refused") == ""
  cook.keys("d")
  expect cook.text(".refused") == "Every tray is taken."
  wait(3s)
  cook.keys("d")
  wait(3.9s)
  expect cook.text(".refused") == "Every tray is taken."
  wait(200ms)
  expect cook.text(".refused") == "" and cook.tab.has_text(role(:status), "Drag an edge outward")
}

test "the advice covers an aimed fold, a bread that is set aside and an empty tray" {
  cook = start("Practice")
  cook.keys("d f")
  expect cook.tab.texts(role(:status))
    == ["← → turn the crease, ↑ ↓ slide it, and F makes the fold."]
  cook.keys("escape g")
  wait(5s)
  cook.keys("g")
  expect cook.tab.texts(role(:status))
    == ["It won't brown any more here. Drag it to a customer, or back to the griddle."]
  cook.keys("2")
  expect cook.tab.texts(role(:status))
    == ["Go back to a piece that is waiting, or tap a tray to start another."]
}
