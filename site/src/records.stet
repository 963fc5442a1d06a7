// What all of a browser's tabs share, and what each of them can do to it.
import ./stall { Stall }
import ./week { Week }

pub data Records { best_takings: Int = 0, week: Week = Week() }

// The records on either side of a morning's end.
pub type Ending { before: Records, after: Records }

pub fn Ending.is_new_best(self) -> Bool { @after.best_takings > @before.best_takings }
pub fn Ending.is_counted(self) -> Bool { @after.week != @before.week }
pub fn Ending.week_after(self) -> Week { @after.week }

pub fn Records.end_morning(edit self, stall: Stall) -> Ending {
  before = copy self
  if stall.queue.mode == :rush { @best_takings = max(@best_takings, stall.takings()) }
  _ = @week.count(stall)
  Ending { before, after: self }
}

// Returns the week as it was found. A finished week makes way for the next as it is shown.
pub fn Records.open_week(edit self) -> Week {
  found = copy @week
  if found.today() is none { @week.start_over() }
  found
}

pub fn Records.start_over(edit self) { @week.start_over() }

// A morning hasn't ended after all if its last bread is taken back. A record that another tab has
// changed since that sale is left alone. Returns whether the bread can be taken back.
pub fn Records.withdraw(edit self, ending: Ending) -> Bool {
  if @best_takings == ending.after.best_takings { @best_takings = ending.before.best_takings }
  if @week == ending.after.week { @week = ending.before.week }
  true
}
