import random
import ./coach { advice }
import ./crease { Heading }
import ./helpers { fold_fry_and_serve, overstretched, pulled_at_random, stretch, wait }
import ./kitchen { Hold, Kitchen }
import ./vector { Vector }

fn label(kitchen: Kitchen) -> Text {
  status_of(kitchen.places[0], 0, kitchen.conditions)?.text else panic("a tray has a label")
}

test "a sheet that is thin only while it is held isn't called thin enough" {
  var stall = overstretched()
  expect label(stall.kitchen).ends_with(" · 0.68 mm")
  expect not label(stall.kitchen).starts_with("Thin enough")
  expect advice(stall.kitchen, 0).starts_with("It is tense all round")
  served = fold_fry_and_serve(edit stall)
  expect millimeters(served.bread.parcel.layer_microns()) == "0.68 mm"
  expect served.verdict.stars == 4 and served.verdict.pay == 120
}

fn microns_after_a_rest(kitchen: Kitchen) -> Int {
  some(:flat(sheet)) = kitchen.places[0]?.state else panic("the sheet is on its tray")
  var later = copy sheet
  wait(edit later, 2s)
  later.microns()
}

test "all through any pulls, the label and the advice go by the thickness that lasts" (seed: u8) {
  var rng = random.new(seed), kitchen = Kitchen(seed)
  kitchen.add_dough(0)
  while microns_after_a_rest(kitchen) > 480 {
    kitchen.oil(0)
    hand = Vector.polar(rng.float() * 6.3, 160.0)
    for tick in 0..100 {
      kitchen.tick(if tick < 18 { Hold { place: 0, pulling_to: hand } } else { none })
      if tick is not 8 | 17 | 19 | 99 { continue }
      (kept, words) = (microns_after_a_rest(kitchen), label(kitchen))
      expect words.cut_text(" · ").1 == millimeters(kept)
      expect words.starts_with("Let go!") or words.starts_with("Thin enough") == (kept <= 500)
      expect advice(kitchen, 0).starts_with("Thin enough") == (kept <= 500)
    }
  }
}

test "a fold's label is the same straight after any pulls as it is after a rest" (seed: u8) {
  var rng = random.new(seed), kitchen = pulled_at_random(seed)
  crease = Crease { heading: Heading.all[rng.below(8)], offset: rng.below(160) - 100 }
  hurried = kitchen.places[0].map(piece => fold_status(piece, crease))
  wait(edit kitchen, 10s)
  expect hurried == kitchen.places[0].map(piece => fold_status(piece, crease))
}

test "the label and the advice ask for oil eight seconds before dough dries out, in any heat" {
  (conditions, warned_at) = each((Conditions.usual, 1525), (Conditions.heat, 563))
  var kitchen = Kitchen(1, conditions: conditions)
  kitchen.add_dough(0)
  if each(false, true) { kitchen.fold(0, Crease { heading: :east, offset: 0 }) }
  for tick in 1..=warned_at + 400 {
    kitchen.tick(none)
    expect label(kitchen).starts_with("Needs oil") == (tick >= warned_at)
    expect advice(kitchen, 0).starts_with("It is drying out") == (tick >= warned_at)
    some(:flat(sheet) | :folded(sheet, _)) = kitchen.places[0]?.state else panic("it is dough")
    expect (sheet.dryness >= too_dry) == (tick == warned_at + 400)
  }
}

fn fold_label(kitchen: Kitchen, heading: Heading, offset: Int) -> Text {
  piece = kitchen.places[0] else panic("the dough is on its tray")
  fold_status(piece, Crease { heading, offset }).text
}

test "a fold's label says what it would make, or why it wouldn't be made" {
  var kitchen = Kitchen(1)
  kitchen.add_dough(0)
  expect [0, -50].map(offset => fold_label(kitchen, :east, offset)) == ["Makes 2 layers", "No fold"]
  for offset in [-34, -24, -14, -4, 6] { kitchen.fold(0, Crease { heading: :east, offset }) }
  expect fold_label(kitchen, :south, 0) == "No fold"

  kitchen.clear(0)
  kitchen.add_dough(0)
  stretch(edit kitchen)
  expect fold_label(kitchen, :east, 60) == "Off the tray"
}
