import ./helpers { Quality, morning_without_tips, serve_ready_made, wait, whole_morning }

pub fn week_of(passed: [Int], best_total: Int = 0) -> Week { Week { passed, best_total } }

test "Monday is passed by takings that reach RM 6.00, with its tips" {
  (canai, is_prompt, takings) =
    each((Quality.perfect, false, 600), (Quality.dark, false, 560), (Quality.dark, true, 610))
  stall = whole_morning(:week(:monday), [
    ([:perfect], is_prompt),
    ([canai], false),
    ([], false),
    ([], false),
    ([:perfect], false),
  ])
  var week = Week()
  expect stall.takings() == takings and week.count(stall) == (takings != 560)
  expect (week.today(), week.total())
    == if takings == 560 { (some(Day.monday), 0) } else { (some(Day.tuesday), takings) }
}

test "a morning counts only once it has ended, only once, and only in its turn" {
  var week = Week(), stall = Stall(:week(:monday), 1)
  for _ in 0..3 {
    stall.tick(none)
    serve_ready_made(edit stall, 0)
  }

  expect stall.takings() == 650 and not week.count(stall)
  wait(edit stall, 200s)
  expect not week.count(morning_without_tips(:tuesday, [2, 1, 2, 1]))
  expect week.count(stall) and not week.count(stall)
  expect week.passed == [650]
}

test "a week's total leaves out its misses, and the best total outlasts a worse week" {
  set_time_limit(2m)
  mornings = [
    morning_without_tips(:monday, [1, 1, 0, 0, 1]),
    morning_without_tips(:tuesday, [2, 0, 2, 0, 2]),
    morning_without_tips(:wednesday, [1, 2, 1, 2]),
    morning_without_tips(:wednesday, [0, 2, 1, 2, 2]),
    morning_without_tips(:thursday, [2, 0, 2, 2, 1, 0, 2]),
    morning_without_tips(:friday, [2, 0, 0, 3, 2, 0, 3, 2]),
  ]

  expect mornings.map(stall => stall.takings()) == [600, 1000, 1200, 1300, 1900, 2700]
  for (best_before, best) in [(0, 7500), (7490, 7500), (8000, 8000)] {
    var week = Week { best_total: best_before }
    for stall in mornings {
      expect week.best_total == best_before
      expect week.count(stall) == (stall.takings() != 1200)
    }

    expect (week.today(), week.total(), week.best_total) == (none, 7500, best)
    week.start_over()
    expect (week.today(), week.total(), week.best_total) == (some(Day.monday), 0, best)
  }
}
