import test_tabs { css, open_blank_tab, wait }
import ./cook { Cook, stage, start }
import ./layout { tall }

with test_tabs

fn start_on_phone() -> Cook {
  tab = open_blank_tab()
  tab.add_touch_screen()
  tab.resize(360, 700)
  tab.set_frame_rate(5)
  tab.visit("/")
  tab.tap("Morning rush")
  Cook { tab, layout: tall }
}

fn Cook.touch(self, position: Vector, finger: Int = 1) {
  at = @on_screen(position)
  @tab.finger_down(stage(), at.x, at.y, finger: finger)
}

fn Cook.slide(self, position: Vector, finger: Int = 1) {
  at = @on_screen(position)
  @tab.finger_move(stage(), at.x, at.y, finger: finger)
}

test "on a phone everything fits, and a finger can take a bread to a customer" {
  cook = start_on_phone()
  menu = cook.tab.bounding_box("Menu")
  expect menu.x + menu.width <= 360.0 and not cook.tab.overflows_horizontally(css("html"))
  cook.touch(cook.on(3))
  cook.tab.finger_up()
  for (from, to) in [(cook.on(3), cook.on(5)), (cook.on(5), cook.seat(0))] {
    wait(400ms)
    cook.touch(from)
    cook.slide(to)
    cook.tab.finger_up()
  }

  expect cook.tab.has_text(css(".bill blockquote"), "still raw")
  expect cook.tab.has_text(css("#pay"), "pays RM 0.00")
  expect not cook.tab.overflows_horizontally(css("dialog"))
}

test "an interrupted fold isn't made, and a second finger doesn't disturb the first" {
  cook = start_on_phone()
  cook.touch(cook.on(0))
  cook.tab.finger_up()
  cook.touch(cook.on(0, x: -40))
  cook.slide(cook.on(0, x: 40))
  expect cook.label(0) == "Makes 2 layers"
  cook.tab.cancel_touch()
  expect cook.label(0) == "Ready to pull · 2.20 mm"

  cook.touch(cook.on(0, x: -40))
  cook.slide(cook.on(0, x: 40))
  cook.touch(cook.on(1), finger: 2)
  cook.slide(cook.on(3), finger: 2)
  cook.tab.finger_up(finger: 2)
  cook.tab.finger_up()
  expect [cook.label(0), cook.label(1)] == ["Folded · 2 layers", "Tap for dough"]
}

test "a fold or a carry goes on whatever another pointer does, such as a palm that is canceled" {
  set_time_limit(2m)
  cook = start_on_phone()
  for event in ["pointerdown", "pointermove", "pointerup", "pointercancel"] {
    cook.touch(cook.on(0))
    cook.tab.finger_up()
    for (from, to, label) in [
      (cook.on(0, x: -40), cook.on(0, x: 40), "Folded · 2 layers"),
      (cook.on(0, x: 20), cook.layout.bin, "Tap for dough"),
    ] {
      wait(400ms)
      cook.touch(from)
      cook.slide(to)
      cook.tab.fire_event(stage(), event)
      cook.tab.finger_up()
      expect "{event}: {cook.label(0)}" == "{event}: {label}"
    }
  }
}

test "turning the screen drops what is in the hand, and keeps the dough" {
  cook = start("Practice")
  cook.tap(cook.on(0))
  cook.grab(cook.on(0), cook.layout.bin)
  cook.tab.resize(400, 800)
  wait(400ms)
  cook.tab.pointer_up()
  expect cook.tab.count(css(".stage.tall")) == 1 and cook.label(0).starts_with("Ready to pull")
}

// There is dough on every tray, two breads are frying, and three customers are waiting.
fn busy_sideways() -> Cook {
  cook = start("Practice")
  cook.tab.resize(800, 390)
  for key in "d g s escape d g d g".words() { cook.tab.press(key) }
  for tray in 0..4 { cook.tap(cook.on(tray)) }
  wait(600ms)
  cook
}

// A test can't ask for a font's size, so this works it out. A line of an order is 1.2 times as tall
// as its type, and a label with its padding is 1.6 times.
fn Cook.smallest_type(self) -> F64 {
  orders =
    @tab.bounding_boxes(css(".tickets :is(small, strong, span)")).map(box => box.height / 1.2)
  labels = @tab.bounding_boxes(css(".label")).map(box => box.height / 1.6)
  (orders + labels).min() else panic("there are labels")
}

test "on a phone that is held sideways, the labels and orders are in type of at least 10 pixels" {
  cook = busy_sideways()
  expect cook.tab.count(css(".label")) == 9 and cook.tab.count(css(".tickets li")) == 3
  expect cook.smallest_type() >= 10.0
}

test "nothing that is done at random breaks the page" {
  cook = start("Morning rush")
  cook.tab.run_random_steps(40)
  expect cook.tab.count(css("canvas")) >= 2
}
