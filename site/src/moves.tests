import ./hand { Hand }
import ./helpers { one_tick, wait }
import ./layout { wide }
import ./section { tear_open }
import ./vector { Vector }

type Offset = Int where -140 <= it <= 140

// To work is to drag between two points near the first tray, and then hold for some ticks.
type Step = work(Offset, Offset, Offset, Offset, u8) | wait(u8) | start | fry | serve

fn work(edit stall: Stall, from: Vector, to: Vector, ticks: Int) {
  var hand = Hand.press(wide, wide.places[0] + from) else return
  hand.move(wide, stall.kitchen, wide.places[0] + to, 1.0)
  for _ in 0..ticks {
    stall.tick(hand.hold(wide))
    hand.feel(stall.kitchen)
  }

  if hand.release(wide, stall.kitchen) is some(move) { attempt(edit stall, move) }
}

// A refused move is an answer too, and has to leave the kitchen as it was.
fn attempt(edit stall: Stall, move: Move) {
  before = copy stall.kitchen.places
  _ = play(edit stall, move) catch _ {
    expect stall.kitchen.places == before
    return
  }
}

test "however dough is handled, it can be served and torn open" (steps: List<Step>) {
  var stall = Stall(:practice, 1)
  attempt(edit stall, :take_dough)
  for step in steps + [:wait(1), :fry, :serve] {
    match step {
      :work(x, y, to_x, to_y, ticks) => {
        (from, to) = (Vector { x: F64(x), y: F64(y) }, Vector { x: F64(to_x), y: F64(to_y) })
        work(edit stall, from, to, ticks)
      }
      :wait(ticks) => wait(edit stall, one_tick * Int(ticks))
      :start => attempt(edit stall, :put_dough(0))
      :fry => attempt(edit stall, :fry(0))
      :serve => attempt(edit stall, :offer(4))
    }
  }

  for serving in stall.servings {
    expect not tear_open(serving.bread.parcel).columns.is_empty()
  }
}
