// Whether the stall and each card fit the screen, and can be read there.
import test_tabs { BoundingBox, becomes_true, css, wait }
import ./cook { Cook, start, start_morning, start_on_phone, targets, week_text, welcomed }
import ./day { Day }
import ./mornings { monday_with_one_to_go, rush_with_one_to_go }

with test_tabs

fn is_within(inner: BoundingBox, outer: BoundingBox) -> Bool {
  outer.x <= inner.x <= outer.x + outer.width - inner.width
    and outer.y <= inner.y <= outer.y + outer.height - inner.height
}

fn Cook.expect_apart_within(self, selector: Str, frame: BoundingBox) {
  boxes = @tab.bounding_boxes(css(selector))
  for i, box in boxes {
    expect is_within(box, frame)
    expect boxes[..i].filter(other => other.overlaps(box)) == []
  }
}

fn Cook.expect_all_in_view(self, width: Int, height: Int) {
  screen = BoundingBox { x: 0.0, y: 0.0, width: F64(width), height: F64(height) }
  @expect_apart_within("main", screen)
  @expect_apart_within(".stage, main > header > *, main > footer > *", screen)
  for orders in [".tickets li", ".tickets li > *"] {
    @expect_apart_within(".pinned > *, {orders}", @tab.bounding_box(css(".stage")))
  }

  expect not @tab.overflows_horizontally(css("html, header, footer, .label, .tickets li"))
}

// A test can't ask for a font's size, so this works it out. A line of an order is 1.2 times as tall
// as its type, and a label with its padding is 1.6 times.
fn Cook.smallest_type(self) -> F64 {
  orders = @tab.bounding_boxes(css(".tickets :is(small, strong, span, b, .tip)"))
    .map(box => box.height / 1.2)
  labels = @tab.bounding_boxes(css(".label")).map(box => box.height / 1.6)
  (orders + labels).min() else panic("there are labels")
}

test "on a phone, neither the header nor a served bread's card is too wide" {
  cook = start_on_phone()
  menu = cook.tab.bounding_box("Menu")
  expect menu.x + menu.width <= 360.0 and not cook.tab.overflows_horizontally(css("html"))
  wait(400ms)
  cook.keys("d g s")
  expect cook.tab.is_visible(css(".bill")) and not cook.tab.overflows_horizontally(css("dialog"))
}

// There is dough on every tray, two breads are frying, and three customers are waiting.
fn busy_sideways() -> Cook {
  cook = start("Practice")
  cook.tab.resize(800, 390)
  cook.keys("d g s escape d g d g")
  for tray in 0..4 { cook.tap(cook.on(tray)) }
  wait(600ms)
  cook
}

test "on a phone that is held sideways, the labels and orders are in type of at least 10 pixels" {
  cook = busy_sideways()
  expect cook.tab.count(css(".label")) == 9 and cook.tab.count(css(".tickets li")) == 3
  expect cook.smallest_type() >= 10.0
  cook.expect_all_in_view(800, 390)
}

test "the longest labels and a full queue can be read on any common phone, held sideways" {
  set_time_limit(3m)
  cook = start("Morning rush")
  cook.tab.resize(800, 390)
  wait(40s)

  // Golden breads have the longest labels, and these wait side by side.
  for keys in ["d g d g", "5 t 6 t", "5 g 6 g d g d g", "5 t 6 t"] {
    cook.keys(keys)
    wait(10s)
  }

  cook.keys("d d f f")
  expect [0, 1, 4, 5].all(place => cook.label(place) == "Top golden · under golden")
  expect cook.tab.count(css(".tickets li")) == 4 and cook.tab.is_visible("Unfold")
  for (width, height) in [(740, 360), (800, 390), (844, 390), (932, 430)] {
    cook.tab.resize(width, height)
    cook.expect_all_in_view(width, height)
    expect cook.smallest_type() >= 10.0
  }
}

test "the week's orders and header are in view, in type as large as the rush's, held either way" {
  set_time_limit(5m)
  screens = [(320, 568), (360, 700), (390, 844), (568, 320), (740, 360), (800, 390), (932, 430)]
  rush = start("Morning rush")
  sizes = screens.map(((width, height)) => {
    rush.tab.resize(width, height)
    wait(400ms)
    rush.smallest_type()
  })

  rush.tab.close()

  // Wednesday has the longest name, and by now there are families, tips and someone who gave up.
  cook = start_morning(:wednesday)
  cook.shrink_window()
  wait(130s)
  cook.keys("d")
  expect cook.text("#progress") == "Wednesday · 1 gave up"
  expect cook.text(".tickets .tip") == "Tip | No tip | No tip | Tip"
  expect cook.tab.count(css(".to-come")) == 3
  for i, (width, height) in screens {
    cook.tab.resize(width, height)
    wait(400ms)
    cook.expect_all_in_view(width, height)
    expect cook.smallest_type() >= sizes[i]
  }
}

// These parts of the open card are in the window, need no scrolling, and don't cover each other.
fn Cook.expect_card_shows(self, parts: Str) {
  @expect_apart_within("dialog", @tab.bounding_box(css("main")))
  @expect_apart_within(parts, @tab.bounding_box(css("dialog")))
}

test "a poor bread's face, whole bill and two buttons fit a phone that is held either way" {
  cook = start("Practice")
  cook.serve_flat_bread()
  expect cook.tab.count(css(".bill dt")) == 5 and cook.tab.count(css(".bill button")) == 2
  for (width, height) in [(390, 800), (800, 390)] {
    cook.tab.resize(width, height)
    wait(400ms)
    cook.expect_card_shows(".tasting figure, .bill :is(header, blockquote, dl div, button)")
  }
}

test "the longest bill needs no scroll on a phone that is held sideways" {
  cook = start("Practice")
  cook.tab.resize(800, 390)
  cook.tap(cook.on(0))
  cook.fry(cook.on(0), 5s)
  cook.keys("s")
  expect cook.tab.count(css(".bill dt")) == 5
  cook.expect_apart_within(".tasting figure, .bill > *", cook.tab.bounding_box(css("dialog")))
}

test "a bill that says why its sale stands fits a phone that is held either way" {
  set_time_limit(3m)
  cook = rush_with_one_to_go()
  cook.serve_flat_bread()
  cook.tab.store(:local, "revision", "9")
  for (width, height) in [(390, 800), (800, 390)] {
    cook.tab.resize(width, height)
    wait(400ms)
    cook.expect_card_shows(
      ".tasting figure, .bill :is(header, blockquote, dl div, button), #stands"
    )
  }
}

test "the welcome's four steps need no scroll on a phone that is held sideways" {
  cook = welcomed()
  cook.tab.resize(800, 390)
  for (key, saved) in [
    ("week", week_text([])),
    ("week", week_text([610, 1000], best_total: 10450)),
    ("best-takings", "2200"),
  ] {
    cook.tab.store(:local, key, saved)
    wait(400ms)
    expect cook.tab.count(css(".recipe li")) == 4
    cook.expect_card_shows(".welcome :is(h2, .lead, li, #best, footer)")
  }
}

test "the stars of a morning's first breads need no scroll on a phone that is held sideways" {
  set_time_limit(5m)
  (day, breads) = each((Day.monday, 1), (Day.friday, 18))
  cook = start_morning(day)
  cook.tab.resize(800, 390)
  for _ in 0..breads {
    cook.keys("d g s escape")
    wait(400ms)
  }

  cook.tab.set_frame_rate(4)
  expect becomes_true(5m, () => cook.tab.is_visible(css(".closing")))
  wait(400ms)
  expect cook.tab.count(css(".gallery .stars")) == breads
  cook.expect_card_shows(".closing :is(h2, .receipt, li:nth-child(-n + 6) button > *, footer)")
}

test "the tallest closing card still shows its stars on a phone that is held sideways" {
  set_time_limit(5m)
  cook = monday_with_one_to_go()
  cook.save_week([650])
  cook.keys("s escape")
  wait(600ms)
  expect cook.text("dialog h2") == "Monday wasn't counted"
  cook.tab.resize(800, 390)
  breads = cook.tab.bounding_box(css(".gallery"))
  expect breads.y + breads.height <= cook.tab.bounding_box(css(".closing footer")).y
}

// The open card may need a scroll, but it shows its top and its main button without one.
fn Cook.expect_card_in_view(self, width: Int, height: Int) {
  wait(400ms)
  (top, button) = (css("dialog > :first-child"), css("dialog button.primary"))
  (card, pressed) = (@tab.bounding_box(css("dialog")), @tab.bounding_box(button))
  expect 0.0 <= card.y <= @tab.bounding_box(top).y
  expect @tab.is_focused(button)
    and pressed.y + pressed.height <= card.y + card.height <= F64(height)
  expect not @tab.overflows_horizontally(css("dialog"))

  // It says as much as it does in a large window.
  words = @tab.texts(css("dialog *"))
  @tab.resize(1280, 800)
  expect @tab.texts(css("dialog *")) == words
  @tab.resize(width, height)
}

test "in any window, each card opens at its top, with its main button in view and nothing left out" {
  set_time_limit(5m)
  (width, height) = each((320, 480), (375, 553), (740, 340))
  cook = rush_with_one_to_go()
  cook.tab.resize(width, height)
  for keys in ["m", "escape d g s", "escape", "escape"] {
    for key in keys.words() {
      cook.keys(key)
      wait(400ms)
    }

    // These are the menu, a tasting, the closing card and the welcome.
    cook.expect_card_in_view(width, height)
  }

  expect cook.tab.is_visible(css("dialog.welcome"))
}

test "in any window, the week's cards open at their tops too, with their main buttons in view" {
  set_time_limit(5m)
  cook = start_morning(:tuesday)
  cook.keys("d g s escape")
  cook.shrink_window()
  wait(5m)

  // These are the closing card, the opening card, the welcome and the whole week's card.
  for (button, heading) in [
    ("", "Tuesday fell short"),
    ("Try Tuesday again", "Tuesday"),
    ("Not now", "Let the Dough Rest"),
    ("The week", "The week is done"),
  ] {
    if button == "The week" { cook.save_week(targets, best_total: 7500) }

    if button != "" { cook.tab.press_in(button, "enter") }
    expect cook.text("dialog h2") == heading
    for (width, height) in [(740, 340), (375, 553), (320, 480)] {
      cook.tab.resize(width, height)
      cook.expect_card_in_view(width, height)
    }
  }
}

test "on a small phone, a served bread is in view when its card opens" {
  cook = start("Practice")
  cook.tab.resize(375, 553)
  cook.keys("d g s")
  expect cook.tab.bounding_box(css(".tasting figure canvas")).y >= 0.0
}

test "the buttons of a tall card don't cover what has the focus" {
  cook = if each(false, true) { start_morning(:monday) } else { start("Practice") }
  cook.tab.resize(320, 553)
  cook.keys("m shift+tab")
  expect cook.tab.is_focused(css("summary"))
  expect not cook.tab.bounding_box(css("summary"))
    .overlaps(cook.tab.bounding_box(css(".menu footer")))
}

test "the menu lists the keys in a narrow window" {
  cook = start("Practice")
  cook.tab.resize(700, 800)
  cook.keys("m")
  expect cook.tab.is_visible("Play from the keyboard")
}
