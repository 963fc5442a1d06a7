import ./helpers { ragged_sheet, thin_sheet, tug }

// Counts the whole units of the counter that have dough on them, and adds up that dough.
fn area_and_dough(shape: Shape) -> (F64, F64) {
  var area = 0.0, dough = 0.0
  for y in -135..=135 {
    for x in -135..=135 {
      position = Vector { x: F64(x), y: F64(y) }
      if not shape.has_dough(position) { continue }
      area += 1.0
      dough += shape.sample(shape.microns, position)
    }
  }

  (area, dough)
}

test "the shape is as large as its patches, and holds the same dough however it is stretched" {
  var lopsided = Sheet(3)
  tug(edit lopsided, 2.0, 35.0, 1.2s)
  for sheet in [Sheet(1), lopsided, thin_sheet()] {
    (area, dough) = area_and_dough(Shape(sheet))
    expect (area * 100.0 / F64(sheet.patches.sum(patch => patch.area))).is_near(1.0, 0.01)

    // A round that is 46 units in radius and 2,200 microns thick has this much.
    expect (dough / 14_630_000.0).is_near(1.0, 0.02)
  }
}

test "a tear is a hole on the side that was pulled" {
  var sheet = Sheet(1)
  tug(edit sheet, 0.0, 200.0, 900ms)
  shape = Shape(sheet)
  expect shape.holes.size == sheet.torn_count() and shape.holes.size > 0
  for hole in shape.holes {
    expect hole.center.x > 0.0 and not shape.has_dough(hole.center)
  }

  expect shape.has_dough(Vector { x: -20.0 })
}

test "each hole is over its own torn patch, and takes no dough from the middle of a whole one" {
  sheet = ragged_sheet()
  shape = Shape(sheet)
  expect sheet.torn_count() > 0
  for index, patch in sheet.patches {
    (wedge, ring) = (index / rings, index % rings)
    inner = if ring == 0 { 0.0 } else { sheet.radius(wedge, ring: ring - 1) }
    middle =
      Vector.polar(F64(wedge) * tau / F64(wedges), (inner + sheet.radius(wedge, ring: ring)) / 2.0)
    expect shape.has_dough(middle) == not patch.is_torn
  }
}
