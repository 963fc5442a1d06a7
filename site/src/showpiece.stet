// The stall that shows before the first morning begins. It is made by the game's own rules.
import ./kitchen { Hold, Place }
import ./stall { Stall }
import ./vector { Vector }

pub fn stall() -> Stall {
  var shown = Stall(:rush, 7)
  stretch_sheets(edit shown) catch e { panic("the showpiece was refused: {e.message}") }
  shown
}

// Each tray has had one more round of pulls than the one before it.
fn stretch_sheets(edit shown: Stall) {
  for place in 0..4 { shown.kitchen.add_dough(place) }
  for round in 0..3 {
    for _ in 0..400 { shown.tick(none) }
    for place in 0..4 { shown.kitchen.oil(place) }
    for place in round + 1..4 { go_round(edit shown, place, round) }
  }
}

fn go_round(edit shown: Stall, place: Place, round: Int) {
  for side in 0..4 {
    hand = Vector.polar(F64(side) * 1.6 + F64(round) * 0.8, 85.0 + F64(round) * 27.0)
    for _ in 0..18 { shown.tick(Hold { place, pulling_to: hand }) }
    for _ in 0..15 { shown.tick(none) }
  }
}
