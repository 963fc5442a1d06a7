// What one tab keeps in the browser, and when.
import test_tabs { css, wait }
import ./cook { targets, week_text, welcomed }
import ./mornings { after_monday, monday_with_one_to_go, rush_with_one_to_go }

with test_tabs

test "the best takings are kept if the page is left at the last customer's bread" {
  set_time_limit(3m)
  cook = rush_with_one_to_go()
  cook.keys("d g s")
  expect cook.tab.texts(css("#progress, #takings")) == ["Served 10 of 10", "RM 0.30"]
  cook.tab.reload()
  expect cook.text("#best") == "Your best morning took RM 0.30."
}

test "however a morning ends, it never shows as over with a better record unsaved" {
  set_time_limit(5m)
  (is_last_served, record) = (each(true, false), each(20, 40))
  cook = rush_with_one_to_go()
  cook.tab.store(:local, "best-takings", "{record}")
  always(
    () => {
      is_over = cook.tab.texts(css("#progress")).join("") is "Served 10 of 10"
        | "Served 9 of 10 · 1 gave up"
      cook.tab.stored(:local, "best-takings") == "{if is_over { max(record, 30) } else { record }}"
    },
    () => if is_last_served {
      cook.keys("d g s escape")
      wait(1s)
    } else {
      wait(122s)
    },
  )

  expect cook.tab.texts(css("#best")) == [
    if record < 30 { "That is your best morning yet." } else { "Your best morning took RM 0.40." },
  ]
}

test "a passed morning is kept at its last sale, and a reload or a New button loses only the next" {
  set_time_limit(5m)
  cook = monday_with_one_to_go()
  cook.keys("s")
  expect cook.tab.is_visible("Back to the stall")
  cook.tab.reload()
  expect cook.text("#week") == after_monday and cook.tab.count(css("#best")) == 0
  for way_out in ["reload", "New try at this morning", "New practice"] {
    if cook.tab.is_visible("The week") { cook.tab.click("The week") }
    cook.tab.click("Open the stall")
    expect cook.text("#progress, #takings") == "Tuesday | RM 0.00 of RM 10.00"
    cook.serve_flat_bread()
    cook.keys("escape m")
    expect cook.text("#takings") == "RM 0.30 of RM 10.00"
    if way_out == "reload" { cook.tab.reload() } else { cook.tab.click(way_out) }
  }

  cook.keys("m")
  for button in ["The week", "Not now"] { cook.tab.click(button) }
  expect cook.text("#week") == after_monday
}

test "the rush goes on if its last bread is taken back, and that bread is in no record" {
  set_time_limit(5m)
  (record, best, words) = each(
    (20, "30", "That is your best morning yet."),
    (50, "50", "Your best morning took RM 0.50."),
  )
  cook = rush_with_one_to_go()
  cook.tab.store(:local, "best-takings", "{record}")
  cook.serve_flat_bread()
  expect cook.text("#takings") == "RM 0.60" and cook.tab.stored(:local, "best-takings") == "60"
  cook.tab.click("Make another")
  wait(1s)
  expect cook.text("#progress, dialog") == "Served 9 of 10"
  expect cook.tab.stored(:local, "best-takings") == "{record}"
  cook.keys("d g s escape")
  wait(1s)
  expect cook.text("#summary, #best")
    == "You served 10 of 10 customers, and took RM 0.30. | {words}"
  expect cook.tab.stored(:local, "best-takings") == best
    and cook.tab.count(css(".gallery li")) == 10
}

test "a morning whose last bread is taken back leaves the week, and counts as it really ends" {
  set_time_limit(5m)
  cook = monday_with_one_to_go()
  cook.keys("x")
  cook.serve_flat_bread()
  expect cook.saved_week() == week_text([850])
  cook.tab.click("Make another")
  wait(1s)
  expect cook.tab.count(css("dialog")) == 0
  expect cook.saved_week() == week_text([])
  cook.keys("d g s escape")
  wait(600ms)
  expect cook.text("dialog h2") == "Monday is passed"
  cook.tab.reload()
  expect cook.text("#week") == after_monday
}

test "the week goes on in a browser that has no room to keep it" {
  set_time_limit(5m)
  cook = monday_with_one_to_go()
  cook.tab.set_storage_full(true)
  cook.keys("s escape")
  wait(600ms)
  expect cook.tab.has_text(css("body"), "couldn't be saved")
  expect cook.text("dialog h2") == "Monday is passed"
  cook.tab.click("On to Tuesday")
  expect cook.text("#progress") == "Tuesday"
}

test "the rush's last bread can be taken back in a browser that has no room to keep anything" {
  set_time_limit(3m)
  cook = rush_with_one_to_go()
  cook.tab.set_storage_full(true)
  cook.serve_flat_bread()
  cook.keys("tab enter")
  expect cook.text("#progress, #takings") == "Served 9 of 10 | RM 0.30"
}

test "a saved week that makes no sense starts on Monday" {
  cook = welcomed()
  cook.tab.store(:local, "week", each("[", week_text(targets + [600])))
  cook.tab.reload()
  cook.tab.click("The week")
  expect cook.text("dialog h2") == "Monday"
}

test "a saved week that has no best total still loads" {
  cook = welcomed()
  cook.tab.store(:local, "week", `{"passed":[610]}`)
  expect cook.text("#week") == "The week: 1 of 5 mornings passed, for RM 6.10. Tuesday is next."
}
