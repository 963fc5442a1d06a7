import test_tabs { css, wait }
import ./cook { Cook, stage, welcomed_by_touch }
import ./vector { Vector }

with test_tabs

// The position is on the stage, and the slide is in pixels.
fn Cook.touch_and_slide(self, position: Vector, slide: Vector) {
  at = @on_screen(position)
  @tab.finger_down(stage(), at.x, at.y)
  @tab.finger_move(stage(), at.x + slide.x, at.y + slide.y)
  @tab.finger_up()
}

test "on a phone, a tap that slides 8 pixels is still a tap, and a longer drag still serves" {
  set_time_limit(2m)
  (width, height) = each((800, 390), (390, 800))
  cook = welcomed_by_touch(width, height)
  cook.tab.tap("Practice")
  wait(1s)
  slide = Vector { x: 8.0 }
  cook.touch_and_slide(cook.on(2), slide)
  expect cook.label(2) == "Ready to pull · 2.20 mm"
  cook.touch_and_slide(cook.layout.dough_tub, slide)
  expect cook.label(0) == "Ready to pull · 2.20 mm"
  cook.keys("g")
  wait(5s)
  cook.touch_and_slide(cook.on(4), slide)
  expect cook.label(4) == "Top pale · under raw"
  cook.touch_and_slide(cook.on(4), cook.on_screen(cook.seat(0) - cook.on(4)))
  expect cook.tab.has_text(css("#pay"), "pays RM 0.00")
  cook.keys("escape")
  wait(27s)
  expect cook.label(2) == "Needs oil · 2.20 mm"
  cook.touch_and_slide(cook.layout.oil_bowl, slide)
  expect cook.label(2) == "Ready to pull · 2.20 mm"
}

// Each press goes 10 pixels to one side of where it landed, and ends 10 pixels to the other.
fn Cook.waver(self, position: Vector, slide: Vector) {
  at = @on_screen(position)
  @tab.point_at(stage(), at.x, at.y)
  @tab.pointer_down()
  for to in [at - slide, at + slide] { @tab.point_at(stage(), to.x, to.y) }
  @tab.pointer_up()
}

test "in any window, a press that stays within 10 pixels is a tap, even if it slides off its target" {
  set_time_limit(3m)
  (width, height) = each((320, 480), (390, 800), (568, 320), (1280, 800), (2000, 1300))
  cook = welcomed_by_touch(width, height)
  cook.tab.click("Practice")
  cook.keys("d g")
  wait(5s)
  for slide in [Vector { x: 10.0 }, Vector { x: -6.0, y: 8.0 }, Vector { x: -8.0, y: -6.0 }] {
    // It lands in the middle, or near the rim that it then slides over.
    for outward in [Vector {}, slide * 0.1] {
      before = cook.label(4)
      cook.waver(cook.on(4) + outward * 110.0, slide)
      expect cook.label(4).starts_with("Top raw") != before.starts_with("Top raw")
      cook.waver(cook.layout.oil_bowl + outward * 72.0, slide)
      expect cook.text(".refused") == "There is no dough out to oil."
      cook.waver(cook.on(2) + outward * 134.0, slide)
      cook.waver(cook.layout.dough_tub + outward * 72.0, slide)
      expect [0, 1, 2, 3].map(tray => cook.label(tray) != "Tap for dough")
        == [true, false, true, false]
      cook.keys("1 x 3 x")
    }
  }
}
