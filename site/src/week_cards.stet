// The card that opens each morning of the week, the one that sums the week up, and what the welcome
// card says of it.
import widgets/dialog
import ./day { Day }
import ./game
import ./saving
import ./verdict { ringgit }
import ./week { Week }

table news_of(day: Day) -> (Str, Str) {
  :monday    => ("Tips", "A customer tips RM 0.50 a bread if every one gets five stars, and the last comes within 60 seconds of their sitting down. Their order says “Tip” while you can still win it.")
  :tuesday   => ("Families", "Some customers want more than one bread. They pay for each as it comes, and stay for the last, but they won't wait any longer than the others.")
  :wednesday => ("Low gas", "The griddle's second place is out, so only one bread can fry at a time.")
  :thursday  => ("Heat", "Dough dries twice as fast today, so keep the oil close. Resting and frying take as long as ever.")
  :friday    => ("A crowd", "Eight customers want eighteen breads between them. Keep every tray busy.")
}

pub view WeekProgress() {
  live so_far = saving.week_so_far

  <p id="week">
    "The week: {@so_far.passed.size} of {Day.all.size} mornings passed, for "
    <b>{ringgit(@so_far.total())}</b>
    "."
    if @so_far.today() is some(day) { " {day.title} is next." }
    if @so_far.best_total > 0 {
      " Your best week took " <b>{ringgit(@so_far.best_total)}</b> "."
    }
  </p>
}

pub view StartOver() {
  if not saving.week_so_far.passed.is_empty() {
    <button class="ghost" on.click={game.ask_to_start_over()}>"Start the week over"</button>
  }
}

pub view DayOpening(day: Day) {
  (topic, news) = news_of(day)

  <dialog.AlertDialog class="menu light" aria-label={day.title} on.close={game.show_welcome()}>
    <h2>{day.title}</h2>
    <p class="lead" id="target">"Take {ringgit(day.target)} to pass the morning."</p>
    <p id="news"><b>"{topic}. "</b>{news}</p>
    <footer>
      <button class="primary" autofocus on.click={game.resume()}>"Open the stall"</button>
      <button on.click={game.show_welcome()}>"Not now"</button>
      <StartOver/>
    </footer>
  </dialog.AlertDialog>
}

pub view WeekDone(week: Week) {
  <dialog.AlertDialog
    class="menu light"
    aria-label="The week is done"
    on.close={game.show_welcome()}
  >
    <h2>"The week is done"</h2>
    <dl class="receipt">
      for i, takings in week.passed key i {
        <div><dt>{Day.all[i].title}</dt><dd>{ringgit(takings)}</dd></div>
      }
      <div><dt>"Total"</dt><dd>{ringgit(week.total())}</dd></div>
    </dl>
    <p id="best">"Your best week took {ringgit(week.best_total)}."</p>
    <footer>
      <button class="primary" autofocus on.click={game.open_week()}>"Another week"</button>
      <button on.click={game.show_welcome()}>"Not now"</button>
    </footer>
  </dialog.AlertDialog>
}
