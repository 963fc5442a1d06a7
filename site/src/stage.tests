import test_tabs { BoundingBox, becomes_true, css, wait }
import ./cook { Cook, stage, start, start_morning, week_text, welcomed, welcomed_by_touch }
import ./day { Day }
import ./mornings { rush_with_one_to_go }

with test_tabs

fn start_on_phone(buttons: [Str] = ["Morning rush"]) -> Cook {
  cook = welcomed_by_touch(360, 700)
  for button in buttons { cook.tab.tap(button) }
  cook
}

test "on a phone everything fits, and a finger can take a bread to a customer" {
  cook = start_on_phone()
  menu = cook.tab.bounding_box("Menu")
  expect menu.x + menu.width <= 360.0 and not cook.tab.overflows_horizontally(css("html"))
  cook.touch(cook.on(3))
  cook.tab.finger_up()
  for (from, to) in [(cook.on(3), cook.on(5)), (cook.on(5), cook.seat(0))] {
    wait(400ms)
    cook.swipe(from, to)
  }

  expect cook.tab.has_text(css(".bill blockquote"), "still raw")
  expect cook.tab.has_text(css("#pay"), "pays RM 0.00")
  expect not cook.tab.overflows_horizontally(css("dialog"))
}

test "an interrupted fold isn't made, and a second finger doesn't disturb the first" {
  cook = start_on_phone()
  cook.touch(cook.on(0))
  cook.tab.finger_up()
  cook.touch(cook.on(0, x: -40))
  cook.slide(cook.on(0, x: 40))
  expect cook.label(0) == "Makes 2 layers"
  cook.tab.cancel_touch()
  expect cook.label(0) == "Ready to pull · 2.20 mm"

  cook.touch(cook.on(0, x: -40))
  cook.slide(cook.on(0, x: 40))
  cook.touch(cook.on(1), finger: 2)
  cook.slide(cook.on(3), finger: 2)
  cook.tab.finger_up(finger: 2)
  cook.tab.finger_up()
  expect [cook.label(0), cook.label(1)] == ["Folded · 2 layers", "Tap for dough"]
}

test "a fold or a carry goes on whatever another pointer does, such as a palm that is canceled" {
  set_time_limit(2m)
  cook = start_on_phone()
  for event in ["pointerdown", "pointermove", "pointerup", "pointercancel"] {
    cook.touch(cook.on(0))
    cook.tab.finger_up()
    for (from, to, label) in [
      (cook.on(0, x: -40), cook.on(0, x: 40), "Folded · 2 layers"),
      (cook.on(0, x: 20), cook.layout.bin, "Tap for dough"),
    ] {
      wait(400ms)
      cook.touch(from)
      cook.slide(to)
      cook.tab.fire_event(stage(), event)
      cook.tab.finger_up()
      expect "{event}: {cook.label(0)}" == "{event}: {label}"
    }
  }
}

test "turning the screen drops what is in the hand, and keeps the dough" {
  cook = start("Practice")
  cook.tap(cook.on(0))
  cook.grab(cook.on(0), cook.layout.bin)
  cook.tab.resize(400, 800)
  wait(400ms)
  cook.tab.pointer_up()
  expect cook.tab.count(css(".stage.tall")) == 1 and cook.label(0).starts_with("Ready to pull")
}

// There is dough on every tray, two breads are frying, and three customers are waiting.
fn busy_sideways() -> Cook {
  cook = start("Practice")
  cook.tab.resize(800, 390)
  cook.keys("d g s escape d g d g")
  for tray in 0..4 { cook.tap(cook.on(tray)) }
  wait(600ms)
  cook
}

// A test can't ask for a font's size, so this works it out. A line of an order is 1.2 times as tall
// as its type, and a label with its padding is 1.6 times.
fn Cook.smallest_type(self) -> F64 {
  orders = @tab.bounding_boxes(css(".tickets :is(small, strong, span, b, .tip)"))
    .map(box => box.height / 1.2)
  labels = @tab.bounding_boxes(css(".label")).map(box => box.height / 1.6)
  (orders + labels).min() else panic("there are labels")
}

test "on a phone that is held sideways, the labels and orders are in type of at least 10 pixels" {
  cook = busy_sideways()
  expect cook.tab.count(css(".label")) == 9 and cook.tab.count(css(".tickets li")) == 3
  expect cook.smallest_type() >= 10.0
  cook.expect_all_in_view(800, 390)
}

fn is_within(inner: BoundingBox, outer: BoundingBox) -> Bool {
  outer.x <= inner.x <= outer.x + outer.width - inner.width
    and outer.y <= inner.y <= outer.y + outer.height - inner.height
}

fn Cook.expect_apart_within(self, selector: Str, frame: BoundingBox) {
  boxes = @tab.bounding_boxes(css(selector))
  for i, box in boxes {
    expect is_within(box, frame)
    expect boxes[..i].filter(other => other.overlaps(box)) == []
  }
}

// These parts of the open card are in the window, need no scrolling, and don't cover each other.
fn Cook.expect_card_shows(self, parts: Str) {
  @expect_apart_within("dialog", @tab.bounding_box(css("main")))
  @expect_apart_within(parts, @tab.bounding_box(css("dialog")))
}

fn Cook.expect_all_in_view(self, width: Int, height: Int) {
  screen = BoundingBox { x: 0.0, y: 0.0, width: F64(width), height: F64(height) }
  @expect_apart_within("main", screen)
  @expect_apart_within(".stage, main > header > *, main > footer > *", screen)
  for orders in [".tickets li", ".tickets li > *"] {
    @expect_apart_within(".pinned > *, {orders}", @tab.bounding_box(css(".stage")))
  }

  expect not @tab.overflows_horizontally(css("html, header, footer, .label, .tickets li"))
}

test "the longest labels and a full queue can be read on any common phone, held sideways" {
  set_time_limit(3m)
  cook = start("Morning rush")
  cook.tab.resize(800, 390)
  wait(40s)

  // Golden breads have the longest labels, and these wait side by side.
  for keys in ["d g d g", "5 t 6 t", "5 g 6 g d g d g", "5 t 6 t"] {
    cook.keys(keys)
    wait(10s)
  }

  cook.keys("d d f f")
  expect [0, 1, 4, 5].all(place => cook.label(place) == "Top golden · under golden")
  expect cook.tab.count(css(".tickets li")) == 4 and cook.tab.is_visible("Unfold")
  for (width, height) in [(740, 360), (800, 390), (844, 390), (932, 430)] {
    cook.tab.resize(width, height)
    cook.expect_all_in_view(width, height)
    expect cook.smallest_type() >= 10.0
  }
}

test "the week's orders and header are in view, in type as large as the rush's, held either way" {
  set_time_limit(5m)
  screens = [(320, 568), (360, 700), (390, 844), (568, 320), (740, 360), (800, 390), (932, 430)]
  rush = start("Morning rush")
  sizes = screens.map(((width, height)) => {
    rush.tab.resize(width, height)
    wait(400ms)
    rush.smallest_type()
  })

  rush.tab.close()

  // Wednesday has the longest name, and by now there are families, tips and someone who gave up.
  cook = start_morning(:wednesday)
  cook.shrink_window()
  wait(130s)
  cook.keys("d")
  expect cook.text("#progress") == "Wednesday · 1 gave up"
  expect cook.text(".tickets .tip") == "Tip | No tip | No tip | Tip"
  expect cook.tab.count(css(".to-come")) == 3
  for i, (width, height) in screens {
    cook.tab.resize(width, height)
    wait(400ms)
    cook.expect_all_in_view(width, height)
    expect cook.smallest_type() >= sizes[i]
  }
}

test "a finger can open the week, and take a bread to its first customer" {
  cook = start_on_phone(buttons: ["The week", "Open the stall"])
  cook.touch(cook.on(3))
  cook.tab.finger_up()
  for (from, to) in [(cook.on(3), cook.on(5)), (cook.on(5), cook.seat(0))] {
    wait(400ms)
    cook.swipe(from, to)
  }

  expect cook.tab.has_text(css("#pay"), "pays RM 0.00")
}

test "a finger can take a bread back" {
  cook = start_on_phone()
  cook.serve_flat_bread()
  expect cook.text("#takings") == "RM 0.30"
  cook.tab.tap("Make another")
  expect cook.text("#takings, .tickets strong") == "RM 0.00 | Roti lembut"
}

test "a poor bread's face, whole bill and two buttons fit a phone that is held either way" {
  cook = start("Practice")
  cook.serve_flat_bread()
  expect cook.tab.count(css(".bill dt")) == 5 and cook.tab.count(css(".bill button")) == 2
  for (width, height) in [(390, 800), (800, 390)] {
    cook.tab.resize(width, height)
    wait(400ms)
    cook.expect_card_shows(".tasting figure, .bill :is(header, blockquote, dl div, button)")
  }
}

test "the longest bill needs no scroll on a phone that is held sideways" {
  cook = start("Practice")
  cook.tab.resize(800, 390)
  cook.tap(cook.on(0))
  cook.fry(cook.on(0), 5s)
  cook.keys("s")
  expect cook.tab.count(css(".bill dt")) == 5
  cook.expect_apart_within(".tasting figure, .bill > *", cook.tab.bounding_box(css("dialog")))
}

test "the welcome's four steps need no scroll on a phone that is held sideways" {
  cook = welcomed()
  cook.tab.resize(800, 390)
  for (key, saved) in [
    ("week", week_text([])),
    ("week", week_text([610, 1000], best_total: 10450)),
    ("best-takings", "2200"),
  ] {
    cook.tab.store(:local, key, saved)
    wait(400ms)
    expect cook.tab.count(css(".recipe li")) == 4
    cook.expect_card_shows(".welcome :is(h2, .lead, li, #best, footer)")
  }
}

test "the stars of a morning's first breads need no scroll on a phone that is held sideways" {
  set_time_limit(5m)
  (day, breads) = each((Day.monday, 1), (Day.friday, 18))
  cook = start_morning(day)
  cook.tab.resize(800, 390)
  for _ in 0..breads {
    cook.keys("d g s escape")
    wait(400ms)
  }

  cook.tab.set_frame_rate(4)
  expect becomes_true(5m, () => cook.tab.is_visible(css(".closing")))
  wait(400ms)
  expect cook.tab.count(css(".gallery .stars")) == breads
  cook.expect_card_shows(".closing :is(h2, .receipt, li:nth-child(-n + 6) button > *, footer)")
}

test "nothing that is done at random breaks the page" {
  cook = start("Morning rush")
  cook.tab.run_random_steps(40)
  expect cook.tab.count(css("canvas")) >= 2
}

test "a bill that says why its sale stands fits a phone that is held either way" {
  set_time_limit(3m)
  cook = rush_with_one_to_go()
  cook.serve_flat_bread()
  cook.tab.store(:local, "revision", "9")
  for (width, height) in [(390, 800), (800, 390)] {
    cook.tab.resize(width, height)
    wait(400ms)
    cook.expect_card_shows(
      ".tasting figure, .bill :is(header, blockquote, dl div, button), #stands"
    )
  }
}
