// The page's state, and the clock that drives it.
import widgets/dialog
import ./grip
import ./kitchen { is_on_griddle }
import ./moves { Move }
import ./queue { Mode }
import ./saving
import ./showpiece
import ./sounds { Cue }
import ./stall { Stall }
import ./ticks
import ./viewport
import ./week { Week }

pub type Phase = welcome | opening | cooking | paused | tasting | closed | week_done(Week)

pub var phase = Phase.welcome
pub var stall = showpiece.stall()

// What has just gone wrong. It shows for a few seconds.
pub var notice: Text? = none

task keep_time {
  run while @phase == :cooking

  var last_frame = await Window.next_frame(), owed = 0.0
  loop {
    now = await Window.next_frame()

    // A hidden tab gets no frames, so a long gap counts as a short one.
    owed += min(now - last_frame, 250.0)
    last_frame = now
    while owed >= F64(ticks.milliseconds) and @phase == :cooking {
      owed -= F64(ticks.milliseconds)
      tick()
    }
  }
}

fn tick() {
  (arrived, gave_up, torn) = (@stall.queue.arrived, @stall.queue.gave_up, torn_count())
  @stall.tick(grip.hand?.hold(viewport.layout))
  if @stall.queue.arrived > arrived { sounds.play(:arrival) }
  if @stall.queue.gave_up > gave_up {
    sounds.play(:walkout)
    show_notice("A customer got tired of waiting, and left.")
  }

  if torn_count() > torn {
    sounds.play(:rip)
    show_notice("It tore! A hole is a missing layer. Pull less far, and let tense dough rest.")
  }

  grip.feel(@stall.kitchen)
  saving.save_if_over(@stall)
  if @stall.queue.is_over() { enter(:closed) }
}

// Only the sheet in the hand can tear.
fn torn_count() -> Int {
  if @stall.kitchen.places[grip.selected]?.stage is some(:flat(sheet)) {
    sheet.torn_count()
  } else {
    0
  }
}

fn enter(next: Phase) {
  grip.let_go()
  @notice = none
  @phase = next
}

pub fn open_stall(mode: Mode) {
  @stall = Stall(mode, Random.below(1_000_000))
  grip.select(0)
  saving.begin_morning()
  enter(if mode is :week(_) { :opening } else { :cooking })
}

pub fn open_week() {
  week = saving.open_week()
  if week.today() is some(day) { open_stall(:week(day)) } else { enter(:week_done(week)) }
}

pub action ask_to_start_over() {
  skip if running

  is_sure = await dialog.confirm(
    "Start the week over?",
    detail: "The mornings that you have passed will be lost. Your best total is kept.",
    accept: "Start over",
    decline: "Keep my week",
    is_destructive: true,
  )
  if not is_sure { return }
  saving.start_week_over()
  open_week()
}

pub fn show_welcome() { enter(:welcome) }
pub fn pause() { enter(:paused) }
pub fn resume() { enter(:cooking) }

// A move ends any gesture, since that may have been about a piece that has now changed.
pub fn play(move: Move) {
  grip.let_go()
  place = moves.play(edit @stall, move) catch refusal {
    show_notice(refusal.message)
    return
  }

  grip.select(place)
  saving.save_if_over(@stall)
  @notice = none
  sounds.play(cue_for(move))
  if move is :serve(_, _) | :offer(_) { enter(:tasting) }
}

pub fn make_another() {
  if not saving.undo_sale() { return }
  @stall.take_back()
  sounds.play(:pat)
  resume()
}

// This is asked once the move has been made.
fn cue_for(move: Move) -> Cue {
  match move {
    :serve(_, _) | :offer(_) => if @stall.servings.last()?.verdict.pay == 0 {
      :walkout
    } else {
      :coins
    }
    :oil(_) | :oil_driest => :pour
    :carry(_, _) | :fry(_) | :flip(_) if is_on_griddle(grip.selected) => :sizzle
    else => :pat
  }
}

pub action show_notice(message: Text) {
  restart if running

  @notice = message
  await sleep(4s)
  @notice = none
}
