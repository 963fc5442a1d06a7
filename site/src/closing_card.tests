// The card that ends a rush, or a morning of the week.
import test_tabs { css, wait }
import ./cook { start, start_morning }
import ./mornings { after_monday, monday_with_one_to_go, rush_with_one_to_go }

with test_tabs

test "a morning ends with its breads and its takings, and the best is remembered" {
  set_time_limit(5m)
  cook = start("Morning rush")
  cook.tap(cook.on(0))
  cook.fry(cook.on(0), 5s)
  cook.drag(cook.on(4), cook.seat(0))
  cook.tab.click("Back to the stall")
  expect cook.text("#progress") == "Served 1 of 10"
  cook.hurry(7m)
  expect cook.text("#summary") == "You served 1 of 10 customers, and took RM 0.30."
  expect cook.text("#progress") == "Served 1 of 10 · 9 gave up"
  expect cook.text("#best") == "That is your best morning yet."
  cook.tab.click(css(".gallery button"))
  expect cook.tab.has_text(css("#pay"), "pays RM 0.30")
  cook.tab.click("Back")
  cook.tab.click("Another morning")
  expect cook.text("#takings") == "RM 0.00"
  wait(7m)
  expect cook.text("#best") == "Your best morning took RM 0.30."
  cook.tab.reload()
  expect cook.text("#best") == "Your best morning took RM 0.30."
}

test "a Monday on which nobody is served closes at 265 s, and is offered again" {
  set_time_limit(3m)
  cook = start("The week")
  expect cook.text("dialog h2, #target") == "Monday | Take RM 6.00 to pass the morning."
  wait(5s)
  expect cook.tab.count(css(".tickets li")) == 0 and cook.label(0) == "Tap for dough"
  cook.tab.click("Open the stall")
  expect cook.text("#progress, #takings") == "Monday | RM 0.00 of RM 6.00"
  cook.hurry(264.5s)
  expect cook.tab.count(css("dialog")) == 0
  wait(1s)
  expect cook.text("dialog h2") == "Monday fell short"
  expect cook.text(".receipt dd") == "RM 0.00 | RM 0.00 | RM 0.00 of RM 6.00"
  cook.tab.click("Try Monday again")
  expect cook.text("dialog h2, #progress") == "Monday | Monday"
}

test "a passed morning's card has every bread and its sums, and opens the next morning" {
  set_time_limit(5m)
  cook = monday_with_one_to_go()
  cook.keys("s escape")
  wait(600ms)
  expect cook.text("dialog h2") == "Monday is passed"
  expect cook.text(".receipt dt") == "Bills | Tips | Takings"
  expect cook.text(".receipt dd") == "RM 6.60 | RM 1.50 | RM 8.10 of RM 6.00"
  expect cook.tab.count(css(".gallery li")) == 6
  cook.tab.click(css(".gallery li:nth-child(4) button"))
  expect cook.text(".bill .effect") == "4 ★ | ✓ | ✓ | ✓" and cook.text(".bill button") == "Back"
  cook.tab.click("Back")
  cook.tab.click("On to Tuesday")
  cook.tab.click("Not now")
  expect cook.text("#week") == after_monday
}

test "a bread that was taken back isn't on the closing card, and the one made for it is" {
  set_time_limit(5m)
  (is_made_again, sums, stars) = each(
    (false, "RM 0.00 | RM 0.00 | RM 0.00 of RM 6.00", ""),
    (true, "RM 1.50 | RM 0.00 | RM 1.50 of RM 6.00", "★★★★★"),
  )
  cook = start_morning(:monday)
  cook.hurry(1s)
  cook.serve_flat_bread()
  cook.tab.click("Make another")
  if is_made_again { cook.make_and_serve([:lembut]) }
  cook.hurry(255s)
  expect cook.text(".receipt dd") == sums and cook.text(".gallery .stars") == stars
}

test "in a rush that serves nobody, patience turns red and runs out, and the morning was quiet" {
  set_time_limit(3m)
  cook = start("Morning rush")

  // The stall has been open for 0.3 s, so these are at 89 s, 91 s and 121 s.
  cook.hurry(88.7s)
  expect cook.tab.count(css("progress")) == 4 and cook.tab.count(css("progress.low")) == 0
  wait(2s)
  expect cook.tab.count(css("progress.low")) == 1
  wait(30s)
  expect cook.text(".refused") == "A customer got tired of waiting, and left."
  wait(5m)
  expect cook.tab.texts(css(".closing :is(h2, p)")) == [
    "A quiet morning",
    "You served 0 of 10 customers, and took RM 0.00.",
    "Everyone went next door for nasi lemak. Practice has no clock, if you'd like to try that.",
  ]
}

test "a rush that ties with the best morning is no new best" {
  set_time_limit(3m)
  cook = rush_with_one_to_go()
  cook.tab.store(:local, "best-takings", "30")
  cook.serve_raw_breads(1)
  expect cook.text("dialog h2, #best")
    == "Still learning the dough | Your best morning took RM 0.30."
}
