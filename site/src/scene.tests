// What the canvases of the stall show.
import test_tabs { TestColor, css, role, wait }
import ./cook { Cook, start, start_morning, targets }

with test_tabs

test "a pulled side gets wider and clearer, and the sheet is tense until it has rested" {
  cook = start("Practice")
  expect cook.label(0) == "Tap for dough"
  cook.tap(cook.on(0))
  wait(200ms)
  expect cook.label(0) == "Ready to pull · 2.20 mm"
  expect cook.opacity(0, 55, 0) == 0 and cook.opacity(0, 25, 0) > 245

  cook.drag(cook.on(0, x: 44), cook.on(0, x: 80), hold: 500ms)
  wait(1s)
  expect cook.label(0).starts_with("Tense · 1.")
  expect cook.opacity(0, 55, 0) > 200 and cook.opacity(0, -55, 0) == 0
  expect cook.opacity(0, 25, 0) < cook.opacity(0, -25, 0) - 8
  wait(7s)
  expect cook.label(0).starts_with("Ready to pull · 1.")
}

test "three rounds with rests make a sheet that can be seen through" {
  set_time_limit(3m)
  cook = start("Practice")
  cook.tap(cook.layout.dough_tub)
  cook.stretch(0)

  // Each round widens the sheet by about 75%, and 2.2 mm divided three times by 1.75 is 0.41 mm.
  expect cook.label(0).starts_with("Thin enough · 0.4")
  expect 90 < cook.opacity(0, -60, 60) < 170
}

// Whether the tray shows anywhere through the right side of a round.
fn Cook.shows_hole(self) -> Bool {
  for x in 8..=40 by 4 {
    for y in -16..=16 by 4 {
      if @opacity(0, F64(x), F64(y)) == 0 { return true }
    }
  }

  false
}

test "dough turns red where it is about to tear, and then has a hole there" {
  cook = start("Practice")
  cook.tap(cook.on(0))
  cook.grab(cook.on(0, x: 44), cook.on(0, x: 260))
  wait(600ms)
  expect cook.label(0).starts_with("Let go!") and not cook.shows_hole()
  expect cook.color(0, 40, 0).g < 150 and cook.color(0, -30, 0).g > 220
  wait(2s)
  expect cook.shows_hole()
}

test "held dough is drawn as wide as it is, and labeled as thick as it will be" {
  cook = start("Practice")
  cook.tap(cook.on(0))
  cook.grab(cook.on(0, x: 44), cook.on(0, x: 92))
  wait(1s)
  held = cook.label(0)
  expect cook.opacity(0, 70, 0) > 0
  cook.tab.pointer_up()
  wait(1s)
  expect cook.opacity(0, 70, 0) == 0
  expect cook.label(0).cut_text(" · ").1 == held.cut_text(" · ").1
}

test "a flap is drawn where it lands" {
  cook = start("Practice")
  cook.tap(cook.on(0))

  // The crease is at 25, so the edge that was at about -46 lands at about 96.
  cook.drag(cook.on(0, x: -40), cook.on(0, x: 90))
  wait(200ms)
  expect [15.0, 30.0, 85.0, 108.0].map(x => cook.opacity(0, x, 0) > 240)
    == [false, true, true, false]
}

test "a bread shows the side that is up" {
  cook = start("Practice")
  cook.tap(cook.on(0))
  cook.drag(cook.on(0), cook.on(4))
  wait(12s)
  expect cook.color(4, 0, 10).b > 180
  cook.tap(cook.on(4))
  wait(200ms)
  expect cook.color(4, 0, 10).b < 140
}

test "a parcel that comes back to its tray is drawn as it is now" {
  cook = start("Practice")
  cook.tap(cook.on(0))
  cook.drag(cook.on(0, x: -40), cook.on(0, x: 40))
  wait(200ms)
  expect cook.opacity(0, 30, 0) == 255 and cook.opacity(0, 55, 0) == 0

  // It is unfolded on another tray, stretched, and folded along the same crease.
  cook.drag(cook.on(0, x: 20), cook.on(2))
  cook.tab.click("Unfold")
  cook.drag(cook.on(2, x: 44), cook.on(2, x: 80), hold: 500ms)
  cook.drag(cook.on(2, x: -40), cook.on(2, x: 40))
  cook.drag(cook.on(2, x: 20, y: -5), cook.on(0))
  wait(200ms)
  expect cook.label(0).starts_with("Folded") and cook.opacity(0, 55, 0) > 200
}

test "no dough vanishes when nearly all of a sheet is folded outward" {
  set_time_limit(3m)
  cook = start("Practice")
  cook.tap(cook.on(0))
  cook.stretch(0)
  cook.keys("f")
  for _ in 0..20 { cook.keys("up") }
  expect cook.label(0) == "Off the tray"
  cook.keys("f")
  wait(200ms)
  expect cook.tab.has_text(role(:status), "off the tray")

  // The sheet is over 200 units wide, and a tenth of that is beyond the crease.
  covered = List.filled_by(48, i => cook.opacity(0, F64(i) * 10.0 - 135.0, 0) > 0)
  expect covered.count(is_dough => is_dough) >= 17
}

fn Cook.scenery_at(self, position: Vector) -> TestColor {
  at = @on_screen(position)
  @tab.color_at(css(".stage canvas[aria-hidden]"), at.x, at.y)
}

test "on Wednesday the second place looks cold and refuses everything, and on Thursday it fries" {
  cook = start_morning(:wednesday)
  why = "The gas is low, so only the griddle's first place is lit."
  expect cook.label(5) == "No gas" and cook.label(4) == ""
  expect cook.scenery_at(cook.on(5, x: 100)).b > 110 and cook.scenery_at(cook.on(4, x: 100)).b < 50
  cook.keys("d f f f f")

  // The ring that marks where a piece would land doesn't show there.
  cook.grab(cook.on(0, x: 12, y: 12), cook.on(4))
  wait(200ms)
  expect cook.opacity(4, -105, 0) > 0
  cook.point(cook.on(5))
  wait(200ms)
  expect cook.opacity(5, -105, 0) == 0
  cook.tab.pointer_up()
  expect cook.text(".refused") == why and cook.label(0) == "Folded · 4 layers"

  cook.keys("g")
  expect cook.label(4) == "Top raw · under raw" and cook.text(".refused") == ""
  cook.keys("d g")
  expect cook.text(".refused") == why and cook.label(0) == "Ready to pull · 2.20 mm"

  cook.save_week(targets[..3])
  cook.keys("m")
  for button in ["New try at this morning", "Open the stall"] { cook.tab.click(button) }
  expect cook.label(5) == "" and cook.scenery_at(cook.on(5, x: 100)).b < 50
  cook.keys("d g d g")
  wait(5s)
  expect [4, 5].all(place => cook.label(place) == "Top raw · under pale")
}

test "on Thursday the street looks hot and a round needs oil by 11.5 s, but not in the next rush" {
  cook = start_morning(:thursday)
  street = Vector { x: 20.0, y: 100.0 }
  hot = cook.scenery_at(street)
  cook.keys("d")
  wait(11s)
  expect cook.label(0) == "Ready to pull · 2.20 mm"
  wait(500ms)
  expect cook.label(0) == "Needs oil · 2.20 mm"
  cook.keys("m")
  cook.tab.click("New morning rush")
  mild = cook.scenery_at(street)
  expect hot.r >= mild.r and hot.b < mild.b - 60
}

test "a morning's card has an empty stall behind it" {
  cook = start("Practice")
  cook.keys("d")
  wait(200ms)
  expect cook.opacity(0, 0, 0) > 0
  cook.keys("m")
  wait(400ms)
  cook.tab.click("The week")
  wait(400ms)
  expect cook.opacity(0, 0, 0) == 0
}
