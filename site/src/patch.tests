// This patch is 2 mm thick.
fn fresh() -> Patch { Patch(4_000_000_000_000, 2000) }

test "twice as wide is half as thick" {
  var patch = fresh()
  expect patch.microns() == 2000
  patch.widen(4000, 200)
  expect patch.microns() == 1000 and patch.strain() == 100
}

test "a patch holds at its limit, and tears just past it" {
  var patch = fresh()
  patch.widen(6000, 200)
  expect not patch.is_torn
  patch.widen(6001, 200)
  expect patch.is_torn
}

test "a tense patch springs back to about what the counter holds" {
  var patch = fresh()
  patch.widen(5600, 200)
  for _ in 0..25 { patch.rest() }
  expect 3500 <= patch.area <= 3700
}

test "a width that tears tense dough is safe after a rest" {
  var hurried = fresh()
  hurried.widen(3500, 200)
  var rested = copy hurried
  for _ in 0..450 { rested.rest() }
  expect rested.strain() == 0 and rested.area == 3500

  hurried.widen(7000, 200)
  rested.widen(7000, 200)
  expect hurried.is_torn and not rested.is_torn
}
