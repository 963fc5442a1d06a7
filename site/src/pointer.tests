// What a mouse or a finger does at the stall.
import test_tabs { css, role, wait }
import ./cook { Cook, stage, start, start_on_phone, welcomed_by_touch }
import ./vector { Vector }

with test_tabs

test "a sheet rests while the hand pulls another, and a bread in the hand doesn't fry" {
  cook = start("Practice")
  for place in [1, 3] { cook.tap(cook.on(place)) }
  cook.drag(cook.on(3, x: 44), cook.on(3, x: 80), hold: 500ms)
  cook.grab(cook.on(1, x: 44), cook.on(1, x: 75))
  expect cook.label(3).starts_with("Tense")
  wait(8s)
  expect cook.label(3).starts_with("Ready to pull") and cook.label(1).starts_with("Tense")
  cook.tab.pointer_up()

  cook.drag(cook.on(3), cook.on(4))
  cook.drag(cook.on(4), cook.on(5), hold: 5s)
  expect cook.label(5) == "Top raw · under raw"
}

test "a sheet that is left out dries, and oil revives it" {
  cook = start("Practice")
  cook.tap(cook.on(2))
  wait(30s)
  expect cook.label(2) == "Ready to pull · 2.20 mm"
  wait(1s)
  expect cook.label(2) == "Needs oil · 2.20 mm"
  cook.drag(cook.layout.oil_bowl, cook.on(2))
  expect cook.label(2) == "Ready to pull · 2.20 mm"
}

test "a tap on the oil bowl oils the driest piece" {
  cook = start("Practice")
  cook.tap(cook.layout.oil_bowl)
  expect cook.tab.texts(role(:status)) == ["There is no dough out to oil."]
  for place in [2, 0] {
    cook.tap(cook.on(place))
    wait(1s)
  }

  wait(31s)
  cook.tap(cook.layout.oil_bowl)
  expect [cook.label(0), cook.label(2)] == ["Needs oil · 2.20 mm", "Ready to pull · 2.20 mm"]
}

test "a fold shows what it would make, and moves the dough to the other side" {
  cook = start("Practice")
  cook.tap(cook.on(1))
  cook.grab(cook.on(1, x: -40), cook.on(1, x: 40))
  wait(200ms)
  expect cook.label(1) == "Makes 2 layers"
  cook.tab.pointer_up()
  cook.drag(cook.on(1, x: 12, y: -40), cook.on(1, x: 12, y: 40))
  wait(200ms)
  expect cook.label(1) == "Folded · 4 layers"
  expect [(15, 15), (-15, 15), (15, -15)].map(((x, y)) => cook.opacity(1, F64(x), F64(y)))
    == [255, 0, 0]
}

test "a bread browns on the side that is down, and a tap flips it" {
  cook = start("Practice")
  cook.tap(cook.on(0))
  cook.drag(cook.on(0), cook.on(5))
  expect cook.label(0) == "Tap for dough" and cook.label(5) == "Top raw · under raw"
  wait(10s)
  expect cook.label(5) == "Top raw · under golden"
  cook.tap(cook.on(5))
  wait(5s)
  expect cook.label(5) == "Top golden · under pale"
  cook.drag(cook.on(5), cook.layout.bin)
  expect cook.label(5) == ""
}

test "a finger can open the rush or the week, and take a bread to its first customer" {
  cook = start_on_phone(buttons: each("Morning rush", "The week,Open the stall").split(',').list())
  cook.touch(cook.on(3))
  cook.tab.finger_up()
  for (from, to) in [(cook.on(3), cook.on(5)), (cook.on(5), cook.seat(0))] {
    wait(400ms)
    cook.swipe(from, to)
  }

  expect cook.tab.has_text(css(".bill blockquote"), "still raw")
  expect cook.tab.has_text(css("#pay"), "pays RM 0.00")
}

test "an interrupted fold isn't made, and a second finger doesn't disturb the first" {
  cook = start_on_phone()
  cook.touch(cook.on(0))
  cook.tab.finger_up()
  cook.touch(cook.on(0, x: -40))
  cook.slide(cook.on(0, x: 40))
  expect cook.label(0) == "Makes 2 layers"
  cook.tab.cancel_touch()
  expect cook.label(0) == "Ready to pull · 2.20 mm"

  cook.touch(cook.on(0, x: -40))
  cook.slide(cook.on(0, x: 40))
  cook.touch(cook.on(1), finger: 2)
  cook.slide(cook.on(3), finger: 2)
  cook.tab.finger_up(finger: 2)
  cook.tab.finger_up()
  expect [cook.label(0), cook.label(1)] == ["Folded · 2 layers", "Tap for dough"]
}

test "a fold or a carry goes on whatever another pointer does, such as a palm that is canceled" {
  set_time_limit(2m)
  cook = start_on_phone()
  for event in ["pointerdown", "pointermove", "pointerup", "pointercancel"] {
    cook.touch(cook.on(0))
    cook.tab.finger_up()
    for (from, to, label) in [
      (cook.on(0, x: -40), cook.on(0, x: 40), "Folded · 2 layers"),
      (cook.on(0, x: 20), cook.layout.bin, "Tap for dough"),
    ] {
      wait(400ms)
      cook.touch(from)
      cook.slide(to)
      cook.tab.fire_event(stage(), event)
      cook.tab.finger_up()
      expect "{event}: {cook.label(0)}" == "{event}: {label}"
    }
  }
}

test "turning the screen drops what is in the hand, and keeps the dough" {
  cook = start("Practice")
  cook.tap(cook.on(0))
  cook.grab(cook.on(0), cook.layout.bin)
  cook.tab.resize(400, 800)
  wait(400ms)
  cook.tab.pointer_up()
  expect cook.tab.count(css(".stage.tall")) == 1 and cook.label(0).starts_with("Ready to pull")
}

test "on a phone, a tap that slides 8 pixels is still a tap, and a longer drag still serves" {
  set_time_limit(2m)
  (width, height) = each((800, 390), (390, 800))
  cook = welcomed_by_touch(width, height)
  cook.tab.tap("Practice")
  wait(1s)
  slide = Vector { x: 8.0 * cook.pixel() }
  cook.swipe(cook.on(2), cook.on(2) + slide)
  expect cook.label(2) == "Ready to pull · 2.20 mm"
  cook.swipe(cook.layout.dough_tub, cook.layout.dough_tub + slide)
  expect cook.label(0) == "Ready to pull · 2.20 mm"
  cook.keys("g")
  wait(5s)
  cook.swipe(cook.on(4), cook.on(4) + slide)
  expect cook.label(4) == "Top pale · under raw"
  cook.swipe(cook.on(4), cook.seat(0))
  expect cook.tab.has_text(css("#pay"), "pays RM 0.00")
  cook.keys("escape")
  wait(27s)
  expect cook.label(2) == "Needs oil · 2.20 mm"
  cook.swipe(cook.layout.oil_bowl, cook.layout.oil_bowl + slide)
  expect cook.label(2) == "Ready to pull · 2.20 mm"
}

// Each press goes 10 pixels to one side of where it landed, and ends 10 pixels to the other.
fn Cook.waver(self, position: Vector, slide: Vector) {
  at = @on_screen(position)
  @tab.point_at(stage(), at.x, at.y)
  @tab.pointer_down()
  for to in [at - slide, at + slide] { @tab.point_at(stage(), to.x, to.y) }
  @tab.pointer_up()
}

test "in any window, a press that stays within 10 pixels is a tap, even if it slides off its target" {
  set_time_limit(3m)
  (width, height) = each((320, 480), (390, 800), (568, 320), (1280, 800), (2000, 1300))
  cook = welcomed_by_touch(width, height)
  cook.tab.click("Practice")
  cook.keys("d g")
  wait(5s)
  for slide in [Vector { x: 10.0 }, Vector { x: -6.0, y: 8.0 }, Vector { x: -8.0, y: -6.0 }] {
    // It lands in the middle, or near the rim that it then slides over.
    for outward in [Vector {}, slide * 0.1] {
      before = cook.label(4)
      cook.waver(cook.on(4) + outward * 110.0, slide)
      expect cook.label(4).starts_with("Top raw") != before.starts_with("Top raw")
      cook.waver(cook.layout.oil_bowl + outward * 72.0, slide)
      expect cook.text(".refused") == "There is no dough out to oil."
      cook.waver(cook.on(2) + outward * 134.0, slide)
      cook.waver(cook.layout.dough_tub + outward * 72.0, slide)
      expect [0, 1, 2, 3].map(tray => cook.label(tray) != "Tap for dough")
        == [true, false, true, false]
      cook.keys("1 x 3 x")
    }
  }
}
