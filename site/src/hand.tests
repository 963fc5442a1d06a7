import ./helpers { pulled_at_random }
import ./layout { tall, wide }
import ./shape { Shape }

// A pixel is this many units of the stage on a phone that is held sideways.
const pixel = 2.08

// There is a new round on the first tray, and a bread in the first place on the griddle.
fn busy_kitchen() -> Kitchen {
  var kitchen = Kitchen(1)
  kitchen.add_dough(0)
  kitchen.move(0, 4)
  kitchen.add_dough(0)
  kitchen
}

fn drag(kitchen: Kitchen, from: Vector, to: Vector, layout: Layout = wide) -> Hand {
  var hand = Hand.press(layout, from) else panic("there is nothing there to press")
  for step in 1..=40 {
    hand.move(layout, kitchen, from + (to - from) * (F64(step) / 40.0), pixel)
  }

  hand
}

fn outcome(from: Vector, to: Vector, layout: Layout = wide) -> Move? {
  drag(busy_kitchen(), from, to, layout: layout).release(layout, busy_kitchen())
}

fn on_tray(x: F64, y: F64) -> Vector { wide.places[0] + Vector { x, y } }

test "an edge that is dragged outward is pulled, even beyond its tray" {
  hand = drag(busy_kitchen(), on_tray(40, 0), on_tray(300, 0))
  expect hand.hold(wide) == Hold { place: 0, pulling_to: Vector { x: 300.0 } }
  expect hand.release(wide, busy_kitchen()) is none
}

test "on any sheet, an outward drag pulls just when it starts within 30 units of the edge" (
  seed: u8,
) {
  kitchen = pulled_at_random(seed)
  some(:flat(sheet)) = kitchen.places[0]?.state else panic("the sheet is on its tray")
  shape = Shape(sheet)
  for side in -15..=15 {
    angle = F64(side) / 5.0
    for beyond in [-10.0, 0.0, 29.9, 30.1, 60.0] {
      from = wide.places[0] + Vector.polar(angle, shape.edge(angle) + beyond)
      if wide.target_at(from) != :place(0) { continue }
      hold = drag(kitchen, from, from + Vector.polar(angle, 12.0)).hold(wide)
      expect if beyond <= 30.0 { hold?.pulling_to is not none } else { hold is none }
    }
  }
}

test "a drag from the bare tray can fold, but can't become a pull by reaching the dough" {
  expect outcome(on_tray(-120, 0), on_tray(120, 0))
    == :fold(0, Crease { heading: :east, offset: 0 })
  var hand = drag(busy_kitchen(), on_tray(120, 0), on_tray(120, 20))
  for x in [44.0, 90.0] { hand.move(wide, busy_kitchen(), on_tray(x, 0), pixel) }
  expect hand.hold(wide) is none and hand.release(wide, busy_kitchen()) is none
}

test "an edge that is dragged inward is folded, unless it is brought back" {
  expect outcome(on_tray(0, -46), on_tray(3, 26))
    == :fold(0, Crease { heading: :south, offset: -10 })
  var hand = drag(busy_kitchen(), on_tray(0, -46), on_tray(3, 26))
  hand.move(wide, busy_kitchen(), on_tray(2, -44), pixel)
  expect hand.release(wide, busy_kitchen()) is none
}

test "a folded piece folds by its edge, and is carried by its middle or off its tray" {
  var kitchen = busy_kitchen()
  kitchen.fold(0, Crease { heading: :east, offset: 0 })
  expect drag(kitchen, on_tray(10, 40), on_tray(10, -40)).gesture == :folding(0)
  expect drag(kitchen, on_tray(20, 5), on_tray(20, -40)).gesture == :carrying(0)
  expect drag(kitchen, on_tray(2, 0), wide.places[5]).release(wide, kitchen) == :carry(0, 5)
}

test "each tap and carry means the same in both layouts" {
  for layout in [wide, tall] {
    places = layout.places
    last_seat = Vector { x: layout.width - 20.0, y: 100.0 }
    expect outcome(places[1], places[1], layout: layout) == :put_dough(1)
    expect outcome(places[4], places[4], layout: layout) == :flip(4)
    expect outcome(layout.dough_tub, layout.dough_tub, layout: layout) == :take_dough
    expect outcome(layout.dough_tub, places[3], layout: layout) == :put_dough(3)
    expect outcome(layout.oil_bowl, places[0], layout: layout) == :oil(0)
    expect outcome(places[0], places[5], layout: layout) == :carry(0, 5)
    expect outcome(places[0], layout.bin, layout: layout) == :discard(0)
    expect outcome(places[4], last_seat, layout: layout) == :serve(4, 3)
  }
}

test "a bread is picked up once a press has left its 10 pixels, but dough after 9 units" {
  kitchen = busy_kitchen()
  expect [20.8, 22.0].map(x => drag(kitchen, wide.places[4], wide.places[4] + Vector { x }).gesture)
    == [:pressing(:place(4)), :carrying(4)]
  expect [48.9, 49.0, 31.0].map(x => drag(kitchen, on_tray(40, 0), on_tray(x, 0)).gesture)
    == [:pressing(:place(0)), :pulling(0, torn_before: 0), :folding(0)]
}

test "a drop in a senseless place does nothing" {
  expect outcome(wide.places[5], wide.places[5]) is none
  expect outcome(wide.dough_tub, wide.places[5]) is none
  expect outcome(wide.places[4], Vector { x: 600.0, y: -30.0 }) is none
  expect outcome(wide.places[1], wide.bin) is none
}

test "dough slips from the hand soon after it tears" {
  var kitchen = busy_kitchen()
  var hand = drag(kitchen, on_tray(40, 0), on_tray(300, 0))
  for _ in 0..200 {
    kitchen.tick(hand.hold(wide))
    hand.feel(kitchen)
  }

  expect hand.gesture == :idle
  expect kitchen.places[0]?.state is some(:flat(sheet)) and 4 <= sheet.torn_count() <= 12
}
