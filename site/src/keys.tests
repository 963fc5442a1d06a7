// What the keys do at the stall.
import test_tabs { css, role, wait }
import ./cook { Cook, start }
import ./crease { Heading }

with test_tabs

test "the README's first bread goes as its table says" {
  set_time_limit(3m)
  cook = start("Practice")
  cook.keys("d")
  expect cook.label(0) == "Ready to pull · 2.20 mm"
  for label in ["Ready to pull", "Ready to pull", "Thin enough"] {
    cook.pull_by_keys(hold: 1s)
    wait(8s)
    expect cook.label(0).cut_text(" · ").0 == label
    cook.keys("o")
  }

  cook.keys("f f f f")
  expect cook.label(0) == "Folded · 4 layers"
  for (key, label) in [("g", "Top raw · under pale"), ("t", "Top pale · under pale")] {
    cook.keys(key)
    wait(6s)
    expect cook.label(4) == label
  }

  cook.keys("s")
  expect cook.tab.is_visible(role(:img, "5 of 5 stars"))
    and cook.text("#pay").ends_with(" pays RM 1.50")
}

test "a five-star bread can be made from the keyboard alone" {
  set_time_limit(3m)
  cook = start("Practice")
  cook.keys("2 d")
  for _ in 0..3 {
    cook.pull_by_keys()
    wait(8s)
  }

  expect cook.label(1).starts_with("Needs oil")
  cook.keys("o f")
  expect cook.label(1) == "Makes 2 layers"
  cook.keys("f f f")
  cook.fry_by_keys(6s)
  cook.keys("s")
  expect cook.tab.is_visible(role(:img, "5 of 5 stars"))
}

test "an aimed fold can be slid and turned, and is dropped by Escape or another choice" {
  cook = start("Practice")
  cook.keys("d f down down down down")
  expect cook.label(0) == "Makes 1–2 layers"
  cook.keys("right")
  expect cook.label(0) == "Makes 2 layers"
  cook.keys("escape")
  expect cook.label(0) == "Ready to pull · 2.20 mm"
  cook.keys("f 2 f")
  expect cook.tab.texts(role(:status)) == ["There is no dough there."]
  expect cook.label(0) == "Ready to pull · 2.20 mm"
}

test "a key that scraps the piece in the hand ends the drag" {
  cook = start("Practice")
  cook.tap(cook.on(0))
  cook.grab(cook.on(0), cook.on(4))
  cook.keys("x d")
  cook.tab.pointer_up()
  expect cook.label(0).starts_with("Ready to pull") and cook.label(4) == ""
}

test "an arrow that is let go behind the menu doesn't go on pulling" {
  cook = start("Practice")
  cook.keys("d")
  cook.tab.key_down("left")
  wait(400ms)
  cook.keys("m")
  cook.tab.key_up("left")
  cook.tab.click("Carry on")
  cook.tab.key_down("right")
  wait(400ms)
  cook.tab.key_up("right")
  wait(9s)
  expect cook.label(0).starts_with("Ready to pull · 1.")
}

test "G puts a piece on the griddle, and takes it off again to wait" {
  cook = start("Practice")
  cook.keys("d g")
  wait(5s)
  cook.keys("g")
  wait(6s)
  expect [cook.label(0), cook.label(4)] == ["Top raw · under pale", ""]
}

test "going from one arrow to the next without a gap pulls the next side" {
  cook = start("Practice")
  cook.keys("d")
  cook.tab.key_down("right")
  wait(600ms)
  cook.tab.key_down("left")
  cook.tab.key_up("right")
  wait(1s)
  expect not cook.tab.has_text(role(:status), "It tore!") and cook.opacity(0, -55, 0) > 200
}

test "a fold stays aimed when the arrows of the last pull are let go" {
  cook = start("Practice")
  cook.keys("d")
  for arrow in ["right", "up"] { cook.tab.key_down(arrow) }
  cook.keys("f")
  for arrow in ["right", "up"] { cook.tab.key_up(arrow) }
  expect cook.label(0) == "Makes 2 layers"
}

// The ways in which the dough on the first tray has been pulled well out, of the eight.
fn Cook.pulled_sides(self) -> List<(Int, Int)> {
  Heading.all.map(heading => (heading.dx, heading.dy)).filter(((x, y)) => {
    at = Vector.polar(F64(y).atan2(F64(x)), 68.0)
    @opacity(0, at.x, at.y) > 0
  })
}

test "the side that is pulled is the one that the held arrows point to, however they got there" {
  set_time_limit(3m)
  cook = start("Practice")
  arrows = [("left", -1, 0), ("right", 1, 0), ("up", 0, -1), ("down", 0, 1)]
  for first in arrows {
    for second in arrows.filter(arrow => arrow != first) {
      both = [first, second]
      for held in [both[..], both[..1], both[1..]] {
        cook.keys("x d")
        for (key, _, _) in both { cook.tab.key_down(key) }
        for (key, _, _) in both.filter(arrow => not held.has(arrow)) { cook.tab.key_up(key) }
        wait(600ms)
        toward = (held.sum(arrow => arrow.1), held.sum(arrow => arrow.2))
        expect cook.pulled_sides() == [toward].filter(side => side != (0, 0))
        for (key, _, _) in held { cook.tab.key_up(key) }
      }
    }
  }
}

test "the keys can sell a bread to someone who would pay more than the one that S chooses" {
  cook = start("Morning rush")
  cook.keys("d")
  cook.fry_by_keys(7s)

  // Both customers would give one star, and the first would pay RM 0.30.
  expect cook.tab.texts(css(".tickets .place-number")) == ["7", "8"]
  cook.keys("8")
  expect cook.text("#takings") == "RM 0.40"
}

test "whoever a bread can be dragged to, a key serves with the same result" {
  set_time_limit(3m)
  (seat, key) = each((0, "7"), (1, "8"), (2, "9"), (3, "0"))
  outcomes = [true, false].map(is_by_key => {
    cook = start("Practice")
    cook.keys("d g s escape")
    wait(600ms)

    // There are now three customers, and the last seat is empty.
    cook.keys("d g")
    names = cook.tab.texts(css(".tickets small"))
    if is_by_key { cook.keys(key) } else { cook.drag(cook.on(4), cook.seat(seat)) }
    left = cook.tab.texts(css(".tickets small"))
    outcome = (names.map(name => left.has(name)), cook.label(4), cook.tab.texts(css(".refused")))
    cook.tab.close()
    outcome
  })

  expect outcomes[0] == outcomes[1]
  expect outcomes[0].0 == [0, 1, 2].map(other => other != seat)
}
