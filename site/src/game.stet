// The page's state, and the clock that drives it.
import widgets/dialog
import ./aim { first_crease, slid, turned }
import ./crease { Crease }
import ./hand { Hand }
import ./kitchen { Place, Refusal, is_on_griddle }
import ./layout { tall, wide }
import ./moves { Move }
import ./queue { Mode }
import ./saving
import ./second_press
import ./showpiece
import ./sounds { Cue }
import ./stall { Stall }
import ./ticks
import ./vector { Vector }
import ./week { Week }
import ./zoom

pub type Phase = welcome | opening | cooking | paused | tasting | closed | week_done(Week)

pub var phase = Phase.welcome
pub var stall = showpiece.stall()
pub var hand: Hand? = none

// The place that the cook last touched, which the advice is about.
pub var selected: Place = 0

// The fold that the keys are lining up in the selected place.
pub var aim: Crease? = none

// The fold that shows before it is made, whether by the keys or the pointer.
pub live coming_fold: (Place, Crease)? = match @aim {
  some(crease) => (@selected, crease)
  none => @hand?.crease(@layout)
}

// What has just gone wrong. It shows for a few seconds.
pub var notice: Text? = none

pub var window_size = Window.size()
pub live layout = if @window_size.0 < @window_size.1 * 4 / 5 { tall } else { wide }

// The cook has one hand, so other fingers are ignored while this one is down.
var pointer_id: Int? = none

task follow_window {
  loop {
    await Window.wait_for(["resize"])
    @window_size = Window.size()
    let_go()
  }
}

task keep_time {
  run while @phase == :cooking

  var last_frame = await Window.next_frame(), owed = 0.0
  loop {
    now = await Window.next_frame()

    // A hidden tab gets no frames, so a long gap counts as a short one.
    owed += min(now - last_frame, 250.0)
    last_frame = now
    while owed >= F64(ticks.milliseconds) and @phase == :cooking {
      owed -= F64(ticks.milliseconds)
      tick()
    }
  }
}

fn tick() {
  (arrived, gave_up, torn) = (@stall.queue.arrived, @stall.queue.gave_up, torn_count())
  @stall.tick(@hand?.hold(@layout))
  if @stall.queue.arrived > arrived { sounds.play(:arrival) }
  if @stall.queue.gave_up > gave_up {
    sounds.play(:walkout)
    show_notice("A customer got tired of waiting, and left.")
  }

  if torn_count() > torn {
    sounds.play(:rip)
    show_notice("It tore! A hole is a missing layer. Pull less far, and let tense dough rest.")
  }

  if edit @hand is some(hand) { hand.feel(@stall.kitchen) }
  saving.save_if_over(@stall)
  if @stall.queue.is_over() { enter(:closed) }
}

// Only the sheet in the hand can tear.
fn torn_count() -> Int {
  if @stall.kitchen.places[@selected]?.stage is some(:flat(sheet)) { sheet.torn_count() } else { 0 }
}

fn enter(next: Phase) {
  let_go()
  @notice = none
  @phase = next
}

pub fn open_stall(mode: Mode) {
  @stall = Stall(mode, Random.below(1_000_000))
  @selected = 0
  saving.begin_morning()
  enter(if mode is :week(_) { :opening } else { :cooking })
}

pub fn open_week() {
  week = saving.open_week()
  if week.today() is some(day) { open_stall(:week(day)) } else { enter(:week_done(week)) }
}

pub action ask_to_start_over() {
  skip if running

  is_sure = await dialog.confirm(
    "Start the week over?",
    detail: "The mornings that you have passed will be lost. Your best total is kept.",
    accept: "Start over",
    decline: "Keep my week",
    is_destructive: true,
  )
  if not is_sure { return }
  saving.start_week_over()
  open_week()
}

pub fn show_welcome() { enter(:welcome) }
pub fn pause() { enter(:paused) }
pub fn resume() { enter(:cooking) }

// A move ends any gesture, since that may have been about a piece that has now changed.
pub fn play(move: Move) {
  let_go()
  @selected = moves.play(edit @stall, move) catch refusal {
    show_notice(refusal.message)
    return
  }

  saving.save_if_over(@stall)
  @notice = none
  sounds.play(cue_for(move))
  if move is :serve(_, _) | :offer(_) { enter(:tasting) }
}

pub fn make_another() {
  if not saving.undo_sale() { return }
  @stall.take_back()
  sounds.play(:pat)
  resume()
}

// This is asked once the move has been made.
fn cue_for(move: Move) -> Cue {
  match move {
    :serve(_, _) | :offer(_) => if @stall.servings.last()?.verdict.pay == 0 {
      :walkout
    } else {
      :coins
    }
    :oil(_) | :oil_driest => :pour
    :carry(_, _) | :fry(_) | :flip(_) if is_on_griddle(@selected) => :sizzle
    else => :pat
  }
}

action show_notice(message: Text) {
  restart if running

  @notice = message
  await sleep(4s)
  @notice = none
}

fn units_per_pixel(event: PointerEvent) -> F64 { @layout.width / event.width }

fn position_of(event: PointerEvent) -> Vector {
  Vector { x: event.x, y: event.y } * units_per_pixel(event)
}

pub fn press(event: PointerEvent) {
  if @phase != :cooking or event.button != 0 or second_press.is_second(event) { return }

  // Any finger on a zoomed stall may be the start of a pinch, so it is left to the browser.
  if event.touch and zoom.is_zoomed_in { return }
  if @hand is not none and event.id != @pointer_id { return }
  let_go()
  @pointer_id = event.id
  @hand = Hand.press(@layout, position_of(event))
  if @hand?.gesture is some(:pressing(:place(place))) { @selected = place }
}

pub fn drag(event: PointerEvent) {
  if event.id != @pointer_id { return }
  (position, pixel) = (position_of(event), units_per_pixel(event))
  had_missed = @hand?.gesture == :missing_the_dough
  if edit @hand is some(hand) { hand.move(@layout, @stall.kitchen, position, pixel) }
  if @hand?.gesture == :missing_the_dough and not had_missed {
    show_notice("To pull, start at the dough's edge.")
  }
}

pub fn release(event: PointerEvent) {
  if event.id != @pointer_id { return }
  drag(event)
  move = @hand?.release(@layout, @stall.kitchen)
  let_go()
  if move is some(made) { play(made) }
}

pub fn cancel(event: PointerEvent) {
  if event.id == @pointer_id { let_go() }
}

// Whatever was held goes back to where it was, and no move is made.
pub fn let_go() {
  @hand = none
  @pointer_id = none
  @aim = none
}

pub fn select(place: Place) {
  let_go()
  @selected = place
}

pub fn pull_toward(angle: F64) {
  let_go()
  @hand = Hand.pull(@layout, @stall.kitchen, @selected, angle)
}

pub fn begin_aim() {
  let_go()
  match @stall.kitchen.places[@selected] {
    none => show_notice(Refusal.empty.message)
    some(piece) if piece.stage is :fried(_) => show_notice(Refusal.already_fried.message)
    some(piece) => @aim = first_crease(piece.parcel())
  }
}

pub fn adjust_aim(eighths: Int, steps: Int) {
  crease = @aim else return
  parcel = @stall.kitchen.places[@selected]?.parcel() else return
  @aim = if eighths != 0 { turned(parcel, crease, eighths) } else { slid(parcel, crease, steps) }
}
