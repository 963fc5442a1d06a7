import test_tabs { css }
import ./cook { start }

with test_tabs

test "on a small phone, a served bread is in view when its card opens" {
  cook = start("Practice")
  cook.tab.resize(375, 553)
  for key in ["d", "g", "s"] { cook.tab.press(key) }
  expect cook.tab.bounding_box(css(".tasting figure canvas")).y >= 0.0
}

test "the menu lists the keys in a narrow window" {
  cook = start("Practice")
  cook.tab.resize(700, 800)
  cook.tab.press("m")
  expect cook.tab.is_visible("Play from the keyboard")
}
