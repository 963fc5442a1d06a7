// The welcome card and the menu.
import test_tabs { css, wait }
import ./cook { start }

with test_tabs

test "the menu stops the clock, and a new morning starts afresh" {
  cook = start("Morning rush")
  cook.tap(cook.on(0))
  cook.drag(cook.on(0), cook.on(4))
  cook.tab.click("Menu")
  wait(6s)
  cook.tab.click("Carry on")
  wait(1s)
  expect cook.label(4) == "Top raw · under raw"
  wait(4s)
  expect cook.label(4) == "Top raw · under pale"
  cook.tab.click("Menu")
  cook.tab.click("New practice")
  expect cook.label(4) == "" and cook.text("#progress") == "Practice"
}

test "Escape leads from a morning's card to the welcome and on to practice, and out of the menu" {
  cook = start("The week")
  expect cook.text("dialog h2") == "Monday"
  cook.keys("escape")
  expect cook.text("dialog h2") == "Let the Dough Rest"
  cook.keys("escape")
  expect cook.text("#progress, dialog") == "Practice"
  cook.keys("d m")
  expect cook.text("dialog h2") == "Teh tarik break"
  cook.keys("escape")
  expect cook.tab.count(css("dialog")) == 0 and cook.label(0) == "Ready to pull · 2.20 mm"
}
