// The cards that open each morning of the week, start it over and sum it up.
import test_tabs { css }
import ./cook { targets, week_text, welcomed }
import ./mornings { friday_past_its_target }

with test_tabs

test "each morning's card gives its target and what is different" {
  cook = welcomed()
  for (passed, progress, card) in [
    (1, "1 of 5 mornings passed, for RM 6.10. Tuesday", "Tuesday | RM 10.00 | Families."),
    (2, "2 of 5 mornings passed, for RM 16.10. Wednesday", "Wednesday | RM 13.00 | Low gas."),
    (3, "3 of 5 mornings passed, for RM 29.60. Thursday", "Thursday | RM 19.00 | Heat."),
    (4, "4 of 5 mornings passed, for RM 48.60. Friday", "Friday | RM 27.00 | A crowd."),
  ] {
    cook.save_week([610, 1000, 1350, 1900][..passed])
    expect cook.text("#week") == "The week: {progress} is next."
    cook.tab.click("The week")
    expect cook.text("dialog h2, #target, #news b")
        .replace("Take ", "")
        .replace(" to pass the morning.", "")
      == card
    cook.tab.click("Not now")
  }
}

test "starting the week over asks first, and keeps the best total" {
  cook = welcomed()
  expect not cook.tab.is_visible("Start the week over")
  cook.save_week([610, 1000], best_total: 8000)
  before = cook.text("#week")
  if each(false, true) { cook.tab.click("The week") }
  for is_by_key in [false, true] {
    cook.tab.click("Start the week over")
    if is_by_key { cook.keys("escape") } else { cook.tab.click("Keep my week") }
    expect cook.tab.count(css("dialog")) == 1 and cook.tab.is_visible("Start the week over")
    expect cook.saved_week() == week_text([610, 1000], best_total: 8000)
  }

  expect before.contains("2 of 5")
  for button in ["Start the week over", "Start over"] { cook.tab.click(button) }
  expect cook.text("dialog h2") == "Monday"
  cook.tab.reload()
  expect cook.text("#week")
    == "The week: 0 of 5 mornings passed, for RM 0.00. Monday is next. Your best week took RM 80.00."
}

test "a finished week's card shows once, even after a reload, and the next week starts on Monday" {
  cook = welcomed()
  cook.tab.store(:local, "best-takings", "2200")
  cook.save_week(targets, best_total: 7500)
  cook.tab.reload()
  expect cook.text("#week")
    == "The week: 5 of 5 mornings passed, for RM 75.00. Your best week took RM 75.00."
  cook.tab.click("The week")
  expect cook.text(".receipt dt") == "Monday | Tuesday | Wednesday | Thursday | Friday | Total"
  expect cook.text(".receipt dd")
    == "RM 6.00 | RM 10.00 | RM 13.00 | RM 19.00 | RM 27.00 | RM 75.00"
  expect cook.text("#best") == "Your best week took RM 75.00."
  cook.tab.click("Another week")
  expect cook.text("dialog h2, #takings") == "RM 0.00 of RM 6.00 | Monday"
  cook.tab.reload()
  expect cook.text("#best") == "Your best morning took RM 22.00."
  expect cook.text("#week")
    == "The week: 0 of 5 mornings passed, for RM 0.00. Monday is next. Your best week took RM 75.00."
}

test "Friday can be passed by the keys, which ends the week and leaves the rush's best alone" {
  set_time_limit(10m)
  cook = friday_past_its_target()
  cook.tab.store(:local, "best-takings", "2200")
  cook.hurry(3m)
  expect cook.text("dialog h2") == "Friday is passed" and cook.tab.count(css(".gallery li")) == 12

  // One roti canai gets four stars, and the two families of three tip.
  expect cook.text(".receipt dd") == "RM 25.10 | RM 3.00 | RM 28.10 of RM 27.00"
  cook.tab.click("See the week")
  expect cook.text(".receipt dd")
    == "RM 6.00 | RM 10.00 | RM 13.00 | RM 19.00 | RM 28.10 | RM 76.10"
  cook.tab.reload()
  expect cook.text("#best") == "Your best morning took RM 22.00."
  expect cook.text("#week").ends_with("Monday is next. Your best week took RM 76.10.")
}
