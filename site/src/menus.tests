import test_tabs { css, wait }
import ./cook { Cook, start, start_morning, targets }
import ./mornings { rush_with_one_to_go }

with test_tabs

test "on a small phone, a served bread is in view when its card opens" {
  cook = start("Practice")
  cook.tab.resize(375, 553)
  cook.keys("d g s")
  expect cook.tab.bounding_box(css(".tasting figure canvas")).y >= 0.0
}

test "the menu lists the keys in a narrow window" {
  cook = start("Practice")
  cook.tab.resize(700, 800)
  cook.keys("m")
  expect cook.tab.is_visible("Play from the keyboard")
}

fn Cook.expect_card_in_view(self, width: Int, height: Int) {
  wait(400ms)
  (top, button) = (css("dialog > :first-child"), css("dialog button.primary"))
  (card, pressed) = (@tab.bounding_box(css("dialog")), @tab.bounding_box(button))
  expect 0.0 <= card.y <= @tab.bounding_box(top).y
  expect @tab.is_focused(button)
    and pressed.y + pressed.height <= card.y + card.height <= F64(height)
  expect not @tab.overflows_horizontally(css("dialog"))

  // It says as much as it does in a large window.
  words = @tab.texts(css("dialog *"))
  @tab.resize(1280, 800)
  expect @tab.texts(css("dialog *")) == words
  @tab.resize(width, height)
}

test "in any window, each card opens at its top, with its main button in view and nothing left out" {
  set_time_limit(5m)
  (width, height) = each((320, 480), (375, 553), (740, 340))
  cook = rush_with_one_to_go()
  cook.tab.resize(width, height)
  for keys in ["m", "escape d g s", "escape", "escape"] {
    for key in keys.words() {
      cook.keys(key)
      wait(400ms)
    }

    // These are the menu, a tasting, the closing card and the welcome.
    cook.expect_card_in_view(width, height)
  }

  expect cook.tab.is_visible(css("dialog.welcome"))
}

test "the buttons of a tall card don't cover what has the focus" {
  cook = if each(false, true) { start_morning(:monday) } else { start("Practice") }
  cook.tab.resize(320, 553)
  cook.keys("m shift+tab")
  expect cook.tab.is_focused(css("summary"))
  expect not cook.tab.bounding_box(css("summary"))
    .overlaps(cook.tab.bounding_box(css(".menu footer")))
}

test "in any window, the week's cards open at their tops too, with their main buttons in view" {
  set_time_limit(5m)
  cook = start_morning(:tuesday)
  cook.keys("d g s escape")
  cook.shrink_window()
  wait(5m)

  // These are the closing card, the opening card, the welcome and the whole week's card.
  for (button, heading) in [
    ("", "Tuesday fell short"),
    ("Try Tuesday again", "Tuesday"),
    ("Not now", "Let the Dough Rest"),
    ("The week", "The week is done"),
  ] {
    if button == "The week" { cook.save_week(targets, best_total: 7500) }

    if button != "" { cook.tab.press_in(button, "enter") }
    expect cook.text("dialog h2") == heading
    for (width, height) in [(740, 340), (375, 553), (320, 480)] {
      cook.tab.resize(width, height)
      cook.expect_card_in_view(width, height)
    }
  }
}
