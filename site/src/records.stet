// What all of a browser's tabs share, and what each of them can do to it.
import ./stall { Stall }
import ./week { Week }

// The revision goes up whenever a tab ends a morning or opens the week. That may change nothing
// else, and yet what the tab was told depends on the other two.
pub data Records { best_takings: Int = 0, week: Week = Week(), revision: Int = 0 }

// The records on either side of a morning's end, and whether the week counted that morning.
pub type Ending { before: Records, after: Records, pub readonly is_counted: Bool }

pub fn Ending.is_new_best(self) -> Bool { @after.best_takings > @before.best_takings }

pub fn Records.end_morning(edit self, stall: Stall) -> Ending {
  claim identical(result.before, old self) and identical(result.after, self)
  claim @revision > old @revision
  claim result.is_counted == (@week != old @week)
  claim @best_takings
    == if stall.queue.mode == :rush {
      max(old @best_takings, stall.takings())
    } else {
      old @best_takings
    }

  before = copy self
  @revision += 1
  if stall.queue.mode == :rush { @best_takings = max(@best_takings, stall.takings()) }
  is_counted = @week.count(stall)
  Ending { before, after: self, is_counted }
}

// Returns the week as it was found. A finished week makes way for the next as it is shown.
pub fn Records.open_week(edit self) -> Week {
  claim @revision > old @revision
  claim identical(result, old @week) and @best_takings == old @best_takings
  claim @week.best_total == result.best_total
  claim @week.passed == if result.passed.size == 5 { List<Int>() } else { result.passed }

  found = copy @week
  @revision += 1
  if found.today() is none { @week.start_over() }
  found
}

pub fn Records.start_over(edit self) {
  claim @revision > old @revision and @best_takings == old @best_takings
  claim @week.passed.is_empty() and @week.best_total == old @week.best_total

  @revision += 1
  @week.start_over()
}

// Whether this ending set the rush's best, and no other tab has beaten it since.
pub fn Records.has_best_from(self, ending: Ending) -> Bool {
  ending.is_new_best() and @best_takings == ending.after.best_takings
}

pub fn Records.can_withdraw(self, ending: Ending) -> Bool { self == ending.after }

// A morning hasn't ended after all if its last bread is taken back. This returns false if another
// tab has used the records since, and then the sale stands.
pub fn Records.withdraw(edit self, ending: Ending) -> Bool {
  claim result == (old self == ending.after)
  claim identical(
    self,
    if result { Records { ..ending.before, revision: old @revision } } else { old self },
  )

  if not @can_withdraw(ending) { return false }
  self = Records { ..ending.before, revision: @revision }
  true
}

spec fn Records.ended_and_withdrawn(self, stall: Stall) -> Records? {
  var records = copy self
  ending = records.end_morning(stall)
  if records.withdraw(ending) { records } else { none }
}

pub proof fn withdrawing_leaves_no_trace(records: Records, stall: Stall) {
  claim records.ended_and_withdrawn(stall) is some(after)
    and after.best_takings == records.best_takings
    and identical(after.week, records.week)
}
