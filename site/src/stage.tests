import test_tabs { css, open_blank_tab, wait }
import ./cook { Cook, stage, start }
import ./layout { tall }

with test_tabs

fn start_on_phone() -> Cook {
  tab = open_blank_tab()
  tab.add_touch_screen()
  tab.resize(360, 700)
  tab.set_frame_rate(5)
  tab.visit("/")
  tab.tap("Morning rush")
  Cook { tab, layout: tall }
}

fn Cook.touch(self, position: Vector, finger: Int = 1) {
  at = @on_screen(position)
  @tab.finger_down(stage(), at.x, at.y, finger: finger)
}

fn Cook.slide(self, position: Vector, finger: Int = 1) {
  at = @on_screen(position)
  @tab.finger_move(stage(), at.x, at.y, finger: finger)
}

test "on a phone everything fits, and a finger can take a bread to a customer" {
  cook = start_on_phone()
  menu = cook.tab.bounding_box("Menu")
  expect menu.x + menu.width <= 360.0 and not cook.tab.overflows_horizontally(css("html"))
  cook.touch(cook.on(3))
  cook.tab.finger_up()
  for (from, to) in [(cook.on(3), cook.on(5)), (cook.on(5), cook.seat(0))] {
    wait(400ms)
    cook.touch(from)
    cook.slide(to)
    cook.tab.finger_up()
  }

  expect cook.tab.has_text(css(".bill blockquote"), "still raw")
  expect cook.tab.has_text(css("#pay"), "pays RM 0.00")
  expect not cook.tab.overflows_horizontally(css("dialog"))
}

test "an interrupted fold isn't made, and a second finger doesn't disturb the first" {
  cook = start_on_phone()
  cook.touch(cook.on(0))
  cook.tab.finger_up()
  cook.touch(cook.on(0, x: -40))
  cook.slide(cook.on(0, x: 40))
  expect cook.label(0) == "Makes 2 layers"
  cook.tab.cancel_touch()
  expect cook.label(0) == "Ready to pull · 2.20 mm"

  cook.touch(cook.on(0, x: -40))
  cook.slide(cook.on(0, x: 40))
  cook.touch(cook.on(1), finger: 2)
  cook.slide(cook.on(3), finger: 2)
  cook.tab.finger_up(finger: 2)
  cook.tab.finger_up()
  expect [cook.label(0), cook.label(1)] == ["Folded · 2 layers", "Tap for dough"]
}

test "a fold or a carry goes on whatever another pointer does, such as a palm that is canceled" {
  set_time_limit(2m)
  cook = start_on_phone()
  for event in ["pointerdown", "pointermove", "pointerup", "pointercancel"] {
    cook.touch(cook.on(0))
    cook.tab.finger_up()
    for (from, to, label) in [
      (cook.on(0, x: -40), cook.on(0, x: 40), "Folded · 2 layers"),
      (cook.on(0, x: 20), cook.layout.bin, "Tap for dough"),
    ] {
      wait(400ms)
      cook.touch(from)
      cook.slide(to)
      cook.tab.fire_event(stage(), event)
      cook.tab.finger_up()
      expect "{event}: {cook.label(0)}" == "{event}: {label}"
    }
  }
}

test "turning the screen drops what is in the hand, and keeps the dough" {
  cook = start("Practice")
  cook.tap(cook.on(0))
  cook.grab(cook.on(0), cook.layout.bin)
  cook.tab.resize(400, 800)
  wait(400ms)
  cook.tab.pointer_up()
  expect cook.tab.count(css(".stage.tall")) == 1 and cook.label(0).starts_with("Ready to pull")
}

test "nothing that is done at random breaks the page" {
  cook = start("Morning rush")
  cook.tab.run_random_steps(40)
  expect cook.tab.count(css("canvas")) >= 2
}
