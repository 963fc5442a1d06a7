// What one tab does when another has used the records. A test either opens a second tab, or writes
// to the storage as one would, unheard if this tab was frozen meanwhile.
import test_tabs { css, wait }
import ./cook { Cook, week_text, welcomed }
import ./mornings { friday_past_its_target, monday_with_one_to_go, rush_with_one_to_go }

with test_tabs

fn other_tab(buttons: [Str]) -> Cook {
  cook = welcomed()
  cook.shrink_window()
  for button in buttons { cook.tab.click(button) }
  cook
}

// It takes RM 6.10, and ends on a flat bread's card.
fn Cook.pass_monday(self) {
  @tab.click("Open the stall")
  @make_and_serve([:lembut, :canai])
  @serve_flat_breads(4)
  expect @text("#takings") == "RM 6.10 of RM 6.00"
}

fn Cook.expect_sale_stands(self) {
  expect @text(".tasting button") == "Back to the stall"
  expect @text("#stands")
    == "This sale stands, because another tab has ended a morning or opened the week."
  @keys("escape")
  wait(600ms)
}

test "a Monday's last sale stands once another tab has passed Monday too" {
  set_time_limit(5m)
  (first, second) = (other_tab(["The week"]), other_tab(["The week"]))
  first.pass_monday()
  expect first.tab.is_visible("Make another") and first.text("#stands") == ""
  second.pass_monday()
  second.keys("escape")
  wait(600ms)
  expect second.text("dialog h2") == "Monday wasn't counted"
  first.expect_sale_stands()
  first.tab.reload()
  expect first.text("#week") == "The week: 1 of 5 mornings passed, for RM 6.10. Tuesday is next."
}

test "a Monday's last sale stands once another tab has opened Tuesday, which then counts" {
  set_time_limit(5m)
  first = other_tab(["The week"])
  first.pass_monday()
  second = other_tab(["The week", "Open the stall"])
  first.expect_sale_stands()

  // The fourth bread is for someone who comes after a minute.
  wait(5s)
  second.make_and_serve([:lembut, :lembut, :canai, :canai])
  second.make_and_serve([:canai, :garing])
  second.serve_raw_breads(3)
  expect second.text("dialog h2") == "Tuesday is passed"
  expect first.tab.is_visible("On to Wednesday")
}

test "a rush's last sale stands once another tab's rush has ended, and is the best in both" {
  set_time_limit(5m)
  first = rush_with_one_to_go()
  first.serve_flat_bread()
  second = other_tab(["Morning rush"])
  second.serve_raw_breads(1)
  second.serve_flat_bread()
  second.keys("escape")
  second.serve_raw_breads(8)
  expect second.text("#takings, #best") == "RM 0.40 | Your best morning took RM 0.60."
  first.expect_sale_stands()
  expect first.text("#takings, #best") == "RM 0.60 | That is your best morning yet."
  first.tab.reload()
  expect first.text("#best") == "Your best morning took RM 0.60."
}

test "a last bread can still be taken back after another tab's welcome card and practice" {
  set_time_limit(3m)
  first = rush_with_one_to_go()
  first.serve_flat_bread()
  second = other_tab(["Practice"])
  second.serve_flat_bread()
  second.tab.click("Make another")
  second.tab.reload()
  first.tab.click("Make another")
  expect first.text("#takings") == "RM 0.30" and second.tab.count(css("#best")) == 0
}

test "Friday's last sale stands once another tab has shown the finished week" {
  set_time_limit(10m)
  first = friday_past_its_target()
  first.serve_flat_breads(5)
  expect first.text(".tasting h2") == "Roti berlapis" and first.tab.is_visible("Make another")
  second = other_tab(["The week"])
  expect second.text(".receipt div:last-child dd") == "RM 78.50"
  first.expect_sale_stands()
  expect first.text("dialog h2, .receipt div:last-child dd")
    == "Friday is passed | RM 30.50 of RM 27.00"
  first.tab.reload()
  expect first.text("#week").ends_with("Your best week took RM 78.50.")
}

test "the rush's last sale stands if another tab has ended a morning, even unheard" {
  set_time_limit(3m)
  (key, best, words) = each(
    ("best-takings", "900", "Your best morning took RM 9.00."),
    ("revision", "60", "That is your best morning yet."),
  )
  cook = rush_with_one_to_go()
  cook.tab.store(:local, "best-takings", "20")
  cook.serve_flat_bread()
  cook.tab.store(:local, key, "900", is_heard: false)
  cook.tab.click("Make another")
  expect cook.tab.stored(:local, "best-takings") == best
  expect cook.text(".tasting button") == "Back to the stall" and cook.tab.is_visible(css("#stands"))
  cook.keys("escape")
  wait(600ms)
  expect cook.text("#takings, #best") == "RM 0.60 | {words}"
}

test "the last sale stands if another tab has changed the week, even unheard" {
  set_time_limit(5m)
  changed = [810, 1000][..each(2, 0)]
  cook = monday_with_one_to_go()
  cook.keys("s")
  cook.save_week(changed, is_heard: false)
  cook.tab.click("Make another")
  expect cook.text(".tasting button") == "Back to the stall" and cook.tab.is_visible(css("#stands"))
  cook.keys("escape")
  wait(600ms)
  expect cook.text("dialog h2") == "Monday is passed"
  expect cook.saved_week() == week_text(changed)
}

test "a morning that another tab has passed meanwhile isn't counted again, even unheard" {
  set_time_limit(5m)
  cook = monday_with_one_to_go()
  cook.save_week([650], is_heard: false)
  cook.keys("s escape")
  wait(600ms)
  expect cook.text("dialog h2") == "Monday wasn't counted" and cook.tab.is_visible("On to Tuesday")
  cook.tab.reload()
  expect cook.text("#week") == "The week: 1 of 5 mornings passed, for RM 6.50. Tuesday is next."
}

test "a passed morning doesn't come back once another tab has started the week over" {
  set_time_limit(5m)
  cook = monday_with_one_to_go()
  cook.keys("s")
  other = other_tab(["Start the week over", "Start over"])
  cook.keys("escape")
  wait(600ms)
  expect cook.tab.is_visible("Try Monday again")
  other.tab.reload()
  expect other.tab.has_text(css("#week"), "0 of 5 mornings passed, for RM 0.00.")
}
