import test_tabs { css, wait }
import ./cook { stage, start, start_on_phone }

with test_tabs

test "a finger can open the rush or the week, and take a bread to its first customer" {
  cook = start_on_phone(buttons: each("Morning rush", "The week,Open the stall").split(',').list())
  cook.touch(cook.on(3))
  cook.tab.finger_up()
  for (from, to) in [(cook.on(3), cook.on(5)), (cook.on(5), cook.seat(0))] {
    wait(400ms)
    cook.swipe(from, to)
  }

  expect cook.tab.has_text(css(".bill blockquote"), "still raw")
  expect cook.tab.has_text(css("#pay"), "pays RM 0.00")
}

test "an interrupted fold isn't made, and a second finger doesn't disturb the first" {
  cook = start_on_phone()
  cook.touch(cook.on(0))
  cook.tab.finger_up()
  cook.touch(cook.on(0, x: -40))
  cook.slide(cook.on(0, x: 40))
  expect cook.label(0) == "Makes 2 layers"
  cook.tab.cancel_touch()
  expect cook.label(0) == "Ready to pull · 2.20 mm"

  cook.touch(cook.on(0, x: -40))
  cook.slide(cook.on(0, x: 40))
  cook.touch(cook.on(1), finger: 2)
  cook.slide(cook.on(3), finger: 2)
  cook.tab.finger_up(finger: 2)
  cook.tab.finger_up()
  expect [cook.label(0), cook.label(1)] == ["Folded · 2 layers", "Tap for dough"]
}

test "a fold or a carry goes on whatever another pointer does, such as a palm that is canceled" {
  set_time_limit(2m)
  cook = start_on_phone()
  for event in ["pointerdown", "pointermove", "pointerup", "pointercancel"] {
    cook.touch(cook.on(0))
    cook.tab.finger_up()
    for (from, to, label) in [
      (cook.on(0, x: -40), cook.on(0, x: 40), "Folded · 2 layers"),
      (cook.on(0, x: 20), cook.layout.bin, "Tap for dough"),
    ] {
      wait(400ms)
      cook.touch(from)
      cook.slide(to)
      cook.tab.fire_event(stage(), event)
      cook.tab.finger_up()
      expect "{event}: {cook.label(0)}" == "{event}: {label}"
    }
  }
}

test "turning the screen drops what is in the hand, and keeps the dough" {
  cook = start("Practice")
  cook.tap(cook.on(0))
  cook.grab(cook.on(0), cook.layout.bin)
  cook.tab.resize(400, 800)
  wait(400ms)
  cook.tab.pointer_up()
  expect cook.tab.count(css(".stage.tall")) == 1 and cook.label(0).starts_with("Ready to pull")
}

test "a finger can take a bread back" {
  cook = start_on_phone()
  cook.serve_flat_bread()
  expect cook.text("#takings") == "RM 0.30"
  cook.tab.tap("Make another")
  expect cook.text("#takings, .tickets strong") == "RM 0.00 | Roti lembut"
}

test "nothing that is done at random breaks the page" {
  cook = start("Morning rush")
  cook.tab.run_random_steps(40)
  expect cook.tab.count(css("canvas")) >= 2
}
