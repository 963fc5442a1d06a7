// The welcome card and the menu.
import test_tabs { wait }
import ./cook { start }

with test_tabs

test "the menu stops the clock, and a new morning starts afresh" {
  cook = start("Morning rush")
  cook.tap(cook.on(0))
  cook.drag(cook.on(0), cook.on(4))
  cook.tab.click("Menu")
  wait(6s)
  cook.tab.click("Carry on")
  wait(1s)
  expect cook.label(4) == "Top raw · under raw"
  wait(4s)
  expect cook.label(4) == "Top raw · under pale"
  cook.tab.click("Menu")
  cook.tab.click("New practice")
  expect cook.label(4) == "" and cook.text("#progress") == "Practice"
}
