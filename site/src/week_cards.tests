import test_tabs { css, wait }
import ./cook { start, start_morning, targets, week_text, welcomed }
import ./mornings { after_monday, friday_past_its_target, monday_with_one_to_go }

with test_tabs

test "a Monday on which nobody is served closes at 265 s, and is offered again" {
  set_time_limit(3m)
  cook = start("The week")
  expect cook.text("dialog h2, #target") == "Monday | Take RM 6.00 to pass the morning."
  wait(5s)
  expect cook.tab.count(css(".tickets li")) == 0 and cook.label(0) == "Tap for dough"
  cook.tab.click("Open the stall")
  expect cook.text("#progress, #takings") == "Monday | RM 0.00 of RM 6.00"
  cook.hurry(264.5s)
  expect cook.tab.count(css("dialog")) == 0
  wait(1s)
  expect cook.text("dialog h2") == "Monday fell short"
  expect cook.text(".receipt dd") == "RM 0.00 | RM 0.00 | RM 0.00 of RM 6.00"
  cook.tab.click("Try Monday again")
  expect cook.text("dialog h2, #progress") == "Monday | Monday"
}

test "each morning's card gives its target and what is different" {
  cook = welcomed()
  for (passed, progress, card) in [
    (1, "1 of 5 mornings passed, for RM 6.10. Tuesday", "Tuesday | RM 10.00 | Families."),
    (2, "2 of 5 mornings passed, for RM 16.10. Wednesday", "Wednesday | RM 13.00 | Low gas."),
    (3, "3 of 5 mornings passed, for RM 29.60. Thursday", "Thursday | RM 19.00 | Heat."),
    (4, "4 of 5 mornings passed, for RM 48.60. Friday", "Friday | RM 27.00 | A crowd."),
  ] {
    cook.save_week([610, 1000, 1350, 1900][..passed])
    expect cook.text("#week") == "The week: {progress} is next."
    cook.tab.click("The week")
    expect cook.text("dialog h2, #target, #news b")
        .replace("Take ", "")
        .replace(" to pass the morning.", "")
      == card
    cook.tab.click("Not now")
  }
}

test "a passed morning's card has every bread and its sums, and opens the next morning" {
  set_time_limit(5m)
  cook = monday_with_one_to_go()
  cook.keys("s escape")
  wait(600ms)
  expect cook.text("dialog h2") == "Monday is passed"
  expect cook.text(".receipt dt") == "Bills | Tips | Takings"
  expect cook.text(".receipt dd") == "RM 6.60 | RM 1.50 | RM 8.10 of RM 6.00"
  expect cook.tab.count(css(".gallery li")) == 6
  cook.tab.click(css(".gallery li:nth-child(4) button"))
  expect cook.text(".bill .effect") == "4 ★ | ✓ | ✓ | ✓" and cook.text(".bill button") == "Back"
  cook.tab.click("Back")
  cook.tab.click("On to Tuesday")
  cook.tab.click("Not now")
  expect cook.text("#week") == after_monday
}

test "starting the week over asks first, and keeps the best total" {
  cook = welcomed()
  expect not cook.tab.is_visible("Start the week over")
  cook.save_week([610, 1000], best_total: 8000)
  before = cook.text("#week")
  if each(false, true) { cook.tab.click("The week") }
  for is_by_key in [false, true] {
    cook.tab.click("Start the week over")
    if is_by_key { cook.keys("escape") } else { cook.tab.click("Keep my week") }
    expect cook.tab.count(css("dialog")) == 1 and cook.tab.is_visible("Start the week over")
    expect cook.saved_week() == week_text([610, 1000], best_total: 8000)
  }

  expect before.contains("2 of 5")
  for button in ["Start the week over", "Start over"] { cook.tab.click(button) }
  expect cook.text("dialog h2") == "Monday"
  cook.tab.reload()
  expect cook.text("#week")
    == "The week: 0 of 5 mornings passed, for RM 0.00. Monday is next. Your best week took RM 80.00."
}

test "a finished week's card shows once, even after a reload, and the next week starts on Monday" {
  cook = welcomed()
  cook.tab.store(:local, "best-takings", "2200")
  cook.save_week(targets, best_total: 7500)
  cook.tab.reload()
  expect cook.text("#week")
    == "The week: 5 of 5 mornings passed, for RM 75.00. Your best week took RM 75.00."
  cook.tab.click("The week")
  expect cook.text(".receipt dt") == "Monday | Tuesday | Wednesday | Thursday | Friday | Total"
  expect cook.text(".receipt dd")
    == "RM 6.00 | RM 10.00 | RM 13.00 | RM 19.00 | RM 27.00 | RM 75.00"
  expect cook.text("#best") == "Your best week took RM 75.00."
  cook.tab.click("Another week")
  expect cook.text("dialog h2, #takings") == "RM 0.00 of RM 6.00 | Monday"
  cook.tab.reload()
  expect cook.text("#best") == "Your best morning took RM 22.00."
  expect cook.text("#week")
    == "The week: 0 of 5 mornings passed, for RM 0.00. Monday is next. Your best week took RM 75.00."
}

test "Friday can be passed by the keys, which ends the week and leaves the rush's best alone" {
  set_time_limit(10m)
  cook = friday_past_its_target()
  cook.tab.store(:local, "best-takings", "2200")
  cook.hurry(3m)
  expect cook.text("dialog h2") == "Friday is passed" and cook.tab.count(css(".gallery li")) == 12

  // One roti canai gets four stars, and the two families of three tip.
  expect cook.text(".receipt dd") == "RM 25.10 | RM 3.00 | RM 28.10 of RM 27.00"
  cook.tab.click("See the week")
  expect cook.text(".receipt dd")
    == "RM 6.00 | RM 10.00 | RM 13.00 | RM 19.00 | RM 28.10 | RM 76.10"
  cook.tab.reload()
  expect cook.text("#best") == "Your best morning took RM 22.00."
  expect cook.text("#week").ends_with("Monday is next. Your best week took RM 76.10.")
}

test "a bread that was taken back isn't on the closing card, and the one made for it is" {
  set_time_limit(5m)
  (is_made_again, sums, stars) = each(
    (false, "RM 0.00 | RM 0.00 | RM 0.00 of RM 6.00", ""),
    (true, "RM 1.50 | RM 0.00 | RM 1.50 of RM 6.00", "★★★★★"),
  )
  cook = start_morning(:monday)
  cook.hurry(1s)
  cook.serve_flat_bread()
  cook.tab.click("Make another")
  if is_made_again { cook.make_and_serve([:lembut]) }
  cook.hurry(255s)
  expect cook.text(".receipt dd") == sums and cook.text(".gallery .stars") == stars
}
