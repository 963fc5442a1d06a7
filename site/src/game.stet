// The game in this tab: its stall, which card is up, and the clock that drives it.
import widgets/dialog
import ./feedback { Tally }
import ./grip
import ./moves { Move }
import ./queue { Mode }
import ./saving
import ./showpiece
import ./stall { Stall }
import ./ticks
import ./viewport
import ./week { Week }

pub type Phase = welcome | opening | cooking | paused | tasting | closed | week_done(Week)

pub var phase = Phase.welcome
pub var stall = showpiece.stall()

task keep_time {
  run while @phase == :cooking

  var last_frame = await Window.next_frame(), owed = 0.0
  loop {
    now = await Window.next_frame()

    // A hidden tab gets no frames, so a long gap counts as a short one.
    owed += min(now - last_frame, 250.0)
    last_frame = now
    while owed >= F64(ticks.milliseconds) and @phase == :cooking {
      owed -= F64(ticks.milliseconds)
      tick()
    }
  }
}

fn tick() {
  before = Tally(@stall, grip.selected)
  @stall.tick(grip.hand?.hold(viewport.layout))
  feedback.after_tick(before, Tally(@stall, grip.selected))
  grip.feel(@stall.kitchen)
  saving.save_if_over(@stall)
  if @stall.queue.is_over() { enter(:closed) }
}

fn enter(next: Phase) {
  grip.let_go()
  feedback.clear_notice()
  @phase = next
}

pub fn open_stall(mode: Mode) {
  @stall = Stall(mode, Random.below(1_000_000))
  grip.select(0)
  saving.begin_morning()
  enter(if mode is :week(_) { :opening } else { :cooking })
}

pub fn open_week() {
  week = saving.open_week()
  if week.today() is some(day) { open_stall(:week(day)) } else { enter(:week_done(week)) }
}

pub action ask_to_start_over() {
  skip if running

  is_sure = await dialog.confirm(
    "Start the week over?",
    detail: "The mornings that you have passed will be lost. Your best total is kept.",
    accept: "Start over",
    decline: "Keep my week",
    is_destructive: true,
  )
  if not is_sure { return }
  saving.start_week_over()
  open_week()
}

pub fn show_welcome() { enter(:welcome) }
pub fn pause() { enter(:paused) }
pub fn resume() { enter(:cooking) }

// A move ends any gesture, since that may have been about a piece that has now changed.
pub fn play(move: Move) {
  grip.let_go()
  place = moves.play(edit @stall, move) catch refusal {
    feedback.show_notice(refusal.message)
    return
  }

  grip.select(place)
  saving.save_if_over(@stall)
  feedback.after_move(@stall, move, place)
  if move is :serve(_, _) | :offer(_) { enter(:tasting) }
}

pub fn make_another() {
  if not saving.undo_sale() { return }
  @stall.take_back()
  feedback.after_taking_back()
  resume()
}
