import test_tabs { css, wait }
import ./cook { Cook, stage, welcomed_by_touch }
import ./vector { Vector }

with test_tabs

// The position is on the stage, and the slide is in pixels.
fn Cook.touch_and_slide(self, position: Vector, slide: Vector) {
  at = @on_screen(position)
  @tab.finger_down(stage(), at.x, at.y)
  @tab.finger_move(stage(), at.x + slide.x, at.y + slide.y)
  @tab.finger_up()
}

test "on a phone, a tap that slides 8 pixels is still a tap, and a longer drag still serves" {
  set_time_limit(2m)
  (width, height) = each((800, 390), (390, 800))
  cook = welcomed_by_touch(width, height)
  cook.tab.tap("Practice")
  wait(1s)
  slide = Vector { x: 8.0 }
  cook.touch_and_slide(cook.on(2), slide)
  expect cook.label(2) == "Ready to pull · 2.20 mm"
  cook.touch_and_slide(cook.layout.dough_tub, slide)
  expect cook.label(0) == "Ready to pull · 2.20 mm"
  cook.keys("g")
  wait(5s)
  cook.touch_and_slide(cook.on(4), slide)
  expect cook.label(4) == "Top pale · under raw"
  cook.touch_and_slide(cook.on(4), cook.on_screen(cook.seat(0) - cook.on(4)))
  expect cook.tab.has_text(css("#pay"), "pays RM 0.00")
  cook.keys("escape")
  wait(27s)
  expect cook.label(2) == "Needs oil · 2.20 mm"
  cook.touch_and_slide(cook.layout.oil_bowl, slide)
  expect cook.label(2) == "Ready to pull · 2.20 mm"
}
