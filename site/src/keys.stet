// The whole game can be played from the keyboard, on whichever place is selected.
import widgets/shortcuts { Command }
import ./aim { first_crease, slid, turned }
import ./feedback
import ./game
import ./grip
import ./hand { Hand }
import ./kitchen { Place, Refusal, is_on_griddle, place_count }
import ./queue { Seat, seat_count }
import ./vector { Vector }
import ./viewport

pub type Order =
  | select(Place)
  | dough
  | oil
  | fold
  | cancel
  | unfold
  | fry
  | flip
  | offer
  | serve(Seat)
  | scrap
  | menu

pub const commands: List<Command<Order>> = [
  Command { id: :dough, label: "New dough", keys: "d" },
  Command { id: :oil, label: "Oil", keys: "o" },
  Command { id: :fold, label: "Aim a fold, and make it", keys: "f" },
  Command { id: :cancel, label: "Stop aiming", keys: "escape" },
  Command { id: :unfold, label: "Unfold", keys: "u" },
  Command { id: :fry, label: "Griddle, on or off", keys: "g" },
  Command { id: :flip, label: "Turn over", keys: "t" },
  Command { id: :offer, label: "Serve whoever it suits", keys: "s" },
  Command { id: :scrap, label: "Scrap", keys: "x" },
  Command { id: :menu, label: "Menu", keys: "m" },
]

const selections = List.filled_by(place_count, place => {
  Command<Order> { id: :select(place), label: "Place {place + 1}", keys: "{place + 1}" }
})

// The seats' keys follow the places' along the row of digits.
pub fn key_of(seat: Seat) -> Text { "{(place_count + seat + 1) % 10}" }

const servings = List.filled_by(seat_count, seat => {
  Command<Order> { id: :serve(seat), label: "Serve seat {seat + 1}", keys: key_of(seat) }
})

const all_commands = commands + selections + servings

table Arrow | key: Str     | x: Int | y: Int {
  left      | "ArrowLeft"  | -1     | 0
  right     | "ArrowRight" | 1      | 0
  up        | "ArrowUp"    | 0      | -1
  down      | "ArrowDown"  | 0      | 1
}

// The places and the customers show their numbers once a key has been used.
pub var are_in_use = false

var listener = shortcuts.Listener()
var held = Set<Arrow>()

// A key that is let go in another window is never reported.
task forget_arrows_on_leaving {
  loop {
    await Window.wait_for(["blur"])
    @held = Set<Arrow>()
  }
}

// A dialog keeps key events to itself, so an arrow that was down as it opened is forgotten too.
task forget_arrows {
  restart on game.phase

  @held = Set<Arrow>()
}

pub fn press(event: KeyEvent) {
  if game.phase != :cooking { return }
  if arrow_of(event) is some(arrow) and not (event.alt or event.ctrl or event.meta) {
    event.prevent_default()
    @are_in_use = true
    press_arrow(arrow, event.repeat)
  } else if @listener.press(event, all_commands) is some(order) and not event.repeat {
    @are_in_use = true

    // Any order ends a pull, so letting go of its arrows later mustn't disturb what comes next.
    @held = Set<Arrow>()
    run(order)
  }
}

pub fn release(event: KeyEvent) {
  arrow = arrow_of(event) else return
  if not @held.has(arrow) { return }
  @held.swap_remove(arrow)

  // Dough that has slipped isn't taken up again until an arrow is pressed.
  if grip.hand?.gesture != :idle or @held.is_empty() { follow_arrows() }
}

fn arrow_of(event: KeyEvent) -> Arrow? { Arrow.all.first_where(arrow => arrow.key == event.key) }

fn press_arrow(arrow: Arrow, is_repeat: Bool) {
  if grip.aim is not none {
    adjust_aim(arrow.x, -arrow.y)
  } else if not is_repeat {
    @held.add(arrow)
    follow_arrows()
  }
}

fn follow_arrows() {
  var toward = Vector {}
  for arrow in @held { toward += Vector { x: F64(arrow.x), y: F64(arrow.y) } }
  if toward == Vector {} {
    grip.let_go()
  } else {
    grip.take_hold(Hand.pull(viewport.layout, game.stall.kitchen, grip.selected, toward.angle()))
  }
}

fn begin_aim() {
  grip.let_go()
  match game.stall.kitchen.places[grip.selected] {
    none => feedback.show_notice(Refusal.empty.message)
    some(piece) if piece.state is :fried(_) => feedback.show_notice(Refusal.already_fried.message)
    some(piece) => grip.aim_at(first_crease(piece.parcel()))
  }
}

fn adjust_aim(eighths: Int, steps: Int) {
  crease = grip.aim else return
  parcel = game.stall.kitchen.places[grip.selected]?.parcel() else return
  grip.aim_at(
    if eighths != 0 { turned(parcel, crease, eighths) } else { slid(parcel, crease, steps) }
  )
}

fn run(order: Order) {
  place = grip.selected
  match order {
    :select(other) => grip.select(other)
    :dough => {
      is_free = not is_on_griddle(place) and game.stall.kitchen.places[place] is none
      game.play(if is_free { :put_dough(place) } else { :take_dough })
    }
    :oil => game.play(:oil(place))
    :fold => if grip.aim is some(crease) { game.play(:fold(place, crease)) } else { begin_aim() }
    :cancel => grip.let_go()
    :unfold => game.play(:unfold(place))
    :fry => game.play(if is_on_griddle(place) { :set_aside(place) } else { :fry(place) })
    :flip => game.play(:flip(place))
    :offer => game.play(:offer(place))
    :serve(seat) => game.play(:serve(place, seat))
    :scrap => game.play(:discard(place))
    :menu => game.pause()
  }
}
