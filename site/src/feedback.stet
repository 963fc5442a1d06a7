// Chooses the sound and the notice for each thing that happens at the stall.
import ./kitchen { Place, is_on_griddle }
import ./moves { Move }
import ./sounds { Cue }
import ./stall { Stall }

// What has just gone wrong. It takes the place of the advice for a few seconds.
pub var notice: Text? = none

pub action show_notice(message: Text) {
  restart if running

  @notice = message
  await sleep(4s)
  @notice = none
}

pub fn clear_notice() { @notice = none }

// The counts that a tick may raise, to compare before and after it.
pub type Tally { arrived: Int, gave_up: Int, torn: Int }

// Only the sheet in the hand can tear, and that is in the selected place.
pub fn Tally.new(stall: Stall, selected: Place) -> Tally {
  torn = if stall.kitchen.places[selected]?.state is some(:flat(sheet)) {
    sheet.torn_count()
  } else {
    0
  }

  Tally { arrived: stall.queue.arrived, gave_up: stall.queue.gave_up, torn }
}

pub fn after_tick(before: Tally, after: Tally) {
  if after.arrived > before.arrived { sounds.play(:arrival) }
  if after.gave_up > before.gave_up {
    sounds.play(:walkout)
    show_notice("A customer got tired of waiting, and left.")
  }

  if after.torn > before.torn {
    sounds.play(:rip)
    show_notice("It tore! A hole is a missing layer. Pull less far, and let tense dough rest.")
  }
}

pub fn after_move(stall: Stall, move: Move, ended_at: Place) {
  clear_notice()
  sounds.play(cue_for(stall, move, ended_at))
}

pub fn after_taking_back() { sounds.play(:pat) }

fn cue_for(stall: Stall, move: Move, ended_at: Place) -> Cue {
  match move {
    :serve(_, _) | :offer(_) if stall.servings.last()?.verdict.pay == 0 => :walkout
    :serve(_, _) | :offer(_) => :coins
    :oil(_) | :oil_driest => :pour
    :carry(_, _) | :fry(_) | :flip(_) if is_on_griddle(ended_at) => :sizzle
    else => :pat
  }
}
