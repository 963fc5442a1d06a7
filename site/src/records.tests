import ./helpers { morning_without_tips, whole_morning }
import ./week { week_of }

// Each ending is in a tab of its own, whose last bread stays on show.
type Deed = end(morning: Int) | open_week | start_over

// `seen` is what its tab was told: whether the morning counted, or the week that it opened.
data Entry { deed: Deed, seen: Text, ending: Ending? = none }

fn perform(edit records: Records, deed: Deed, mornings: [Stall]) -> Entry {
  match deed {
    :end(morning) => {
      ending = records.end_morning(mornings[morning])
      Entry { deed, seen: "{ending.is_counted} {ending.is_new_best()}", ending }
    }
    :open_week => {
      week = records.open_week()
      Entry { deed, seen: "{week.passed.size} {week.total()} {week.best_total}" }
    }
    :start_over => {
      records.start_over()
      Entry { deed, seen: "" }
    }
  }
}

// The history leaves out each sale that was taken back. So if nobody was harmed, going through it
// afresh tells every tab the same, and ends with the same records.
fn expect_no_trace(start: Records, now: Records, history: [Entry], mornings: [Stall]) {
  var afresh = copy start
  for entry in history {
    expect perform(edit afresh, entry.deed, mornings).seen == entry.seen
  }

  expect (now.best_takings, now.week) == (afresh.best_takings, afresh.week)
}

fn explore(start: Records, now: Records, history: [Entry], mornings: [Stall], depth: Int) {
  expect_no_trace(start, now, history, mornings)
  if depth == 0 { return }
  for deed in List.filled_by(mornings.size, i => Deed.end(i)) + [:open_week, :start_over] {
    var next = copy now
    entry = perform(edit next, deed, mornings)

    // A bread can always be taken back while no other tab has done anything.
    if entry.ending is some(ending) {
      var undone = copy next
      expect undone.withdraw(ending)
    }

    explore(start, next, history + [entry], mornings, depth - 1)
  }

  for i, entry in history {
    var next = copy now
    ending = entry.ending else continue
    if next.withdraw(ending) {
      expect i == history.size - 1
      explore(start, next, history[..i] + history[i + 1..], mornings, depth - 1)
    } else {
      expect next == now
    }
  }
}

test "in any order of five deeds by any tabs, a bread that is taken back leaves no trace" {
  set_time_limit(2m)
  mornings = [
    whole_morning(:rush, [([:flat], true)]),
    whole_morning(:rush, [([:flat], true), ([:flat], true)]),
    morning_without_tips(:monday, []),
    morning_without_tips(:monday, [1, 1, 0, 0, 1]),
    morning_without_tips(:tuesday, [2, 0, 2, 0, 2]),
    morning_without_tips(:friday, [2, 0, 0, 3, 2, 0, 3, 2]),
  ]

  expect mornings.map(stall => stall.takings()) == [30, 70, 0, 600, 1000, 2700]
  week = week_of([600, 1000, 1300, 1900], best_total: 7490)
  for start in [Records {}, Records { best_takings: 50, week }] {
    explore(start, start, [], mornings, 5)
  }
}

test "withdrawing Friday puts the best total back, once, unless the week has changed meanwhile" {
  set_time_limit(2m)
  friday = morning_without_tips(:friday, [2, 0, 0, 3, 2, 0, 3, 2])
  for best_total in [0, 7490, 8000] {
    before = week_of([600, 1000, 1300, 1900], best_total: best_total)
    var records = Records { week: before }
    first = records.end_morning(friday)
    expect first.is_counted and records.withdraw(first) and records.week == before
    expect not records.withdraw(first) and records.week == before

    second = records.end_morning(friday)
    records.start_over()
    expect not records.withdraw(second)
    expect records.week.passed.is_empty() and records.week.best_total == max(best_total, 7500)
  }
}

test "a rush has the best takings until another tab's beats it, but not if that only ties" {
  var records = Records {}
  first = records.end_morning(whole_morning(:rush, [([:flat], true)]))
  tie = records.end_morning(whole_morning(:rush, [([:flat], true)]))
  expect records.has_best_from(first) and not records.has_best_from(tie)
  better = records.end_morning(whole_morning(:rush, [([:perfect], true)]))
  expect records.has_best_from(better) and not records.has_best_from(first)
}
