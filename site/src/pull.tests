import ./helpers { go_round, thin_sheet, tug, wait }
import ./sheet { driest }

test "a new round is 46 units in radius and 2.2 mm thick" {
  sheet = Sheet(1)
  expect sheet.radius(0).is_near(46.0, 0.1) and sheet.microns() == 2200
}

test "a pull widens the side that is pulled, and leaves the far side alone" {
  var sheet = Sheet(1)
  tug(edit sheet, 0.0, 30.0, 400ms)
  expect sheet.radius(0) > 58.0 and sheet.radius(24).is_near(46.0, 0.1)
  expect sheet.patches[index_of(0, 3)].microns() < 1400
  expect sheet.patches[index_of(24, 3)].microns() == 2200
}

test "a hand inside the edge pulls nothing" {
  var sheet = Sheet(1)
  tug(edit sheet, 1.0, -5.0, 1s)
  expect sheet.patches == Sheet(1).patches
}

test "a gentle pull can be held for ever" {
  var sheet = Sheet(1)
  tug(edit sheet, 0.0, 35.0, 20s)
  expect sheet.torn_count() == 0
}

fn ticks_to_tear(take sheet: Sheet) -> Int {
  for tick in 1..1000 {
    pull(edit sheet, Vector { x: 200.0 })
    if sheet.torn_count() > 0 { return tick }
  }

  panic("the sheet never tore")
}

test "even the hardest yank leaves half a second in which to let go" (seed: u8) {
  expect 25 <= ticks_to_tear(Sheet(seed)) <= 60
}

test "dry dough tears sooner, until it is oiled" {
  var sheet = Sheet(1)
  for _ in 0..driest { sheet.dry(1) }
  expect sheet.limit() == 120 and ticks_to_tear(sheet) < ticks_to_tear(Sheet(1)) - 5
  sheet.oil()
  expect sheet.limit() == 220
}

test "three rounds with rests make a thin, whole sheet" {
  for seed in 0..10 {
    sheet = thin_sheet(seed: seed)
    expect sheet.torn_count() == 0 and sheet.tension() == 0
    expect 300 <= sheet.microns() <= 450
  }
}

test "three rounds without a rest get much less far" {
  var sheet = Sheet(1)
  for _ in 0..3 { go_round(edit sheet) }
  wait(edit sheet, 9s)
  expect sheet.microns() > 700
}

test "no pulling takes an edge past the room on the counter" {
  var sheet = thin_sheet()
  for _ in 0..4 {
    tug(edit sheet, 0.0, 500.0, 2s)
    wait(edit sheet, 9s)
  }

  expect widest_radius - 1.0 < sheet.radius(0) < widest_radius + 0.5
}
