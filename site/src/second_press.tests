// What a second press on a card's button does to whatever has come up under it.
import test_tabs { BoundingBox, css, wait }
import ./cook { Cook, stage, start, targets, week_text, welcomed_by_touch }

with test_tabs

// Whatever is in front, and where in it a spot of the window is.
fn Cook.aim_at(self, spot: Vector) -> (Text, Vector) {
  front =
    ["dialog:is(.question *)", "dialog"].first_where(it => @tab.is_visible(css(it))) else "main"
  box = @tab.bounding_box(css(front))
  (css(front), spot - Vector { x: box.x, y: box.y })
}

fn Cook.click_at(self, spot: Vector, hold: Duration = 0s) {
  (front, at) = @aim_at(spot)
  @tab.point_at(front, at.x, at.y)
  @tab.pointer_down()
  wait(hold)
  @tab.pointer_up()
}

fn Cook.tap_at(self, spot: Vector) {
  (front, at) = @aim_at(spot)
  @tab.finger_down(front, at.x, at.y)
  @tab.finger_up()
}

fn middle_of(box: BoundingBox) -> Vector {
  Vector { x: box.x + box.width / 2.0, y: box.y + box.height / 2.0 }
}

fn overlap_of(a: BoundingBox, b: BoundingBox) -> BoundingBox {
  expect a.overlaps(b)
  (x, y) = (max(a.x, b.x), max(a.y, b.y))
  BoundingBox {
    x,
    y,
    width: min(a.x + a.width, b.x + b.width) - x,
    height: min(a.y + a.height, b.y + b.height) - y,
  }
}

test "a double click on a bill's button doesn't flip the bread under it, but a later click does" {
  cook = start("Practice")
  cook.keys("d g d g")
  wait(5s)
  cook.keys("5 s")
  wait(1s)
  button = cook.tab.bounding_box(each("Make another", "Back to the stall"))
  spot = middle_of(button) + Vector { x: button.width * 0.4 }
  for _ in 0..2 { cook.click_at(spot) }
  expect cook.tab.count(css("dialog")) == 0 and cook.label(5) == "Top raw · under pale"
  wait(1s)
  cook.click_at(spot)
  expect cook.label(5) == "Top pale · under raw"
}

// Also gives a spot of "Start the week over" where the question's "Start over" comes up.
fn at_fridays_card() -> (Cook, Vector) {
  cook = welcomed_by_touch(800, 390)
  cook.save_week(targets[..4])
  boxes = ["The week", "Start the week over", "Start over"].map(button => {
    wait(1s)
    box = cook.tab.bounding_box(button)
    if button == "Start over" { cook.keys("escape") } else { cook.tab.tap(button) }
    box
  })

  wait(1s)
  (cook, middle_of(overlap_of(boxes[1], boxes[2])))
}

test "two taps on Start the week over don't answer its question, but one a second later does" {
  (cook, spot) = at_fridays_card()
  cook.tap_at(spot)
  wait(400ms)

  // A test's wait takes no real time, so Chromium counts two taps as a double tap, which Stet drops
  // by itself. It doesn't count a tap and a click so.
  if each(true, false) { cook.tap_at(spot) } else { cook.click_at(spot) }
  expect cook.saved_week() == week_text(targets[..4])
  wait(1s)
  cook.click_at(spot)
  expect cook.text("dialog h2") == "Monday"
}

// A spot of this button that has something to tap under it, and for 12 pixels on either side.
fn Cook.spot_over_a_tap(self, label: Str) -> Vector {
  (button, stall) = (@tab.bounding_box(label), @tab.bounding_box(stage()))
  for x in 0..10 {
    for y in [0.2, 0.5, 0.8] {
      spot = Vector {
        x: button.x + button.width * F64(x + 1) / 11.0,
        y: button.y + button.height * y,
      }

      is_over_a_tap = [-13.0, 0.0, 13.0].all(aside => {
        at = spot - Vector { x: stall.x - aside, y: stall.y }
        @layout.target_at(at * (@layout.width / stall.width))
          is some(:place(0..=3) | :dough_tub | :oil_bowl)
      })

      if is_over_a_tap { return spot }
    }
  }

  panic("there is nothing to tap under {label}")
}

test "after any button that leads to the stall, only a press at that spot waits half a second" {
  set_time_limit(5m)
  (width, height, steps, button) = each(
    (800, 390, "", "Practice"),
    (1280, 800, "The week", "Open the stall"),
    (1280, 800, "Practice,m", "Carry on"),
    (1280, 800, "Practice,m", "New morning rush"),
    (1280, 800, "Practice,m", "New practice"),
    (390, 800, "Practice,d g s", "Back to the stall"),
    (390, 800, "Practice,d g s", "Make another"),
  )
  cook = welcomed_by_touch(width, height)
  for step in steps.split(',') {
    if step is "Practice" | "The week" { cook.tab.press_in(step, "enter") } else { cook.keys(step) }
    wait(400ms)
  }

  spot = cook.spot_over_a_tap(button)
  cook.click_at(spot)
  wait(450ms)

  // This one lands in time, and lifts too late.
  cook.click_at(spot + Vector { x: 10.0 }, hold: 200ms)
  expect cook.taps_heard() == 0
  cook.click_at(spot)
  expect cook.taps_heard() == 1
}

// At an empty stall, a tap either puts out a round or is told that there is nothing to oil.
fn Cook.taps_heard(self) -> Int {
  @tab.count(css(".label"), showing: "Ready to pull") + @tab.count(css(".refused"))
}

test "a press elsewhere, and the keys, work at once after a card's button" {
  cook = welcomed_by_touch(800, 390)
  spot = cook.spot_over_a_tap("Practice")
  cook.tap_at(spot)
  cook.tap_at(spot + Vector { x: 12.0 })
  expect cook.taps_heard() == 1
  cook.keys("d g")
  expect cook.label(4) == "Top raw · under raw"

  // A button that is chosen by a key has no spot.
  cook.keys("m")
  wait(1s)
  under = cook.spot_over_a_tap("New morning rush")
  cook.tab.press_in("New morning rush", "enter")
  cook.click_at(under)
  expect cook.taps_heard() == 1
}

test "no run of quick presses at one spot erases the week, but the keys can at once" {
  (cook, spot) = at_fridays_card()
  for _ in 0..5 {
    cook.click_at(spot, hold: 200ms)
    wait(450ms)
  }

  expect cook.saved_week() == week_text(targets[..4]) and cook.tab.is_focused("Keep my week")
  cook.tab.press_in("Start over", "enter")
  expect cook.text("dialog h2") == "Monday"
}
