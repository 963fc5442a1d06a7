// Keeps the records in the browser, where all of its tabs share them. Their rules are in
// records.stet.
//
// A morning is saved as soon as it is over, so a reload at its last bread's card keeps that sale.
// "Make another" on that card undoes the save, unless another tab has used the records meanwhile.
import storage
import ./records { Ending, Records }
import ./stall { Stall }
import ./week { Week }

live saved_best = storage.slot("best-takings", 0)
live saved_week = storage.slot("week", Week())

// It holds nothing of the player's, so they aren't told if it can't be saved.
live saved_revision = storage.slot("revision", 0, shows_notice: false)

pub live best_takings = @saved_best.value
pub live week_so_far = @saved_week.value

live records = Records {
  best_takings: @best_takings,
  week: @week_so_far,
  revision: @saved_revision.value,
}

// What this tab's morning did to the records, once it has ended.
var ending: Ending? = none

pub live is_counted = @ending?.is_counted == true
pub live is_new_best = @ending is some(ending) and @records.has_best_from(ending)
pub live last_sale_stands = @ending is some(ending) and not @records.can_withdraw(ending)

pub fn begin_morning() { @ending = none }

// A morning can end with a sale or with a tick, so this is called after each move and each tick.
pub fn save_if_over(stall: Stall) {
  if not stall.queue.is_over() or @ending is not none { return }
  @ending = change_records(it => it.end_morning(stall))
}

// Undoes whatever the latest sale saved, which is nothing unless it ended the morning. Returns
// false if the sale has to stand.
pub fn undo_sale() -> Bool {
  ended = copy @ending else return true
  if not change_records(it => it.withdraw(ended)) { return false }
  @ending = none
  true
}

// A finished week stays saved until its card shows, so that a reload can't skip that.
pub fn open_week() -> Week { change_records(it => it.open_week()) }

pub fn start_week_over() { change_records(it => it.start_over()) }

// A tab that was frozen may have missed what the others saved, so this reads the records afresh.
fn change_records<R: Owned>(change: fn(edit Records) -> R) -> R {
  @saved_revision.read_again()
  @saved_best.read_again()
  @saved_week.read_again()
  var changed = copy @records
  outcome = change(edit changed)
  if changed.revision != @saved_revision.value { @saved_revision.set(changed.revision) }
  if changed.best_takings != @best_takings { @saved_best.set(changed.best_takings) }
  if changed.week != @week_so_far { @saved_week.set(changed.week) }
  outcome
}
