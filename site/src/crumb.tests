import ./crease { Heading }
import ./helpers { folded_at_random, folded_by, ragged_sheet, thin_sheet }
import ./parcel { Parcel }
import ./section { tear_open }

// Each column has one knot for each of its layers, in their order, with a crust at each end.
// Returns the most layers in any column.
fn expect_every_layer(parcel: Parcel) -> Int {
  section = tear_open(parcel)
  xs = section.columns.map(column => (F64(column.along) - section.middle()) * 3.0)
  crumb = lay_out(section, Bread { parcel, back: 600, face: 600 }, xs)
  all_knots = crumb.flakes.flat_map(flake => flake)
  for i, column in section.columns {
    knots = all_knots.filter(knot => knot.x == xs[i])
    expect knots.size == column.plies.size
    for level, knot in knots {
      expect (knot.is_bottom, knot.is_top) == (level == 0, level == knots.size - 1)

      // A column is all squeezed alike, so its layers keep their proportions.
      thickness = F64(column.plies[level].microns) / F64(column.plies[0].microns)
      expect (knot.thickness / knots[0].thickness).is_near(thickness, 0.001)
    }
  }

  // A flake doesn't bridge a gap in its layer, such as a hole.
  for flake in crumb.flakes {
    first = xs.find(flake[0].x) else panic("a knot is in a column")
    expect flake.map(knot => knot.x) == xs[first..first + flake.size]
  }

  section.columns.map(column => column.plies.size).max() else 0
}

test "every layer of the torn face is laid out, from one of them up to 32" {
  sheet = thin_sheet()

  // The sheet is a little over 112 units in radius, so each of these folds it in half.
  folds = [(Heading.east, 0), (:west, -56), (:east, 28), (:west, -42), (:east, 35)]
  for count in 0..=5 {
    expect expect_every_layer(folded_by(sheet, folds[..count])) == 1 << count
  }
}

test "every layer is laid out however the bread was torn and folded" {
  for sheet in [ragged_sheet(), thin_sheet()] {
    for seed in 0..20 { expect expect_every_layer(folded_at_random(sheet, seed)) > 0 }
  }
}
