import ./crease { Crease, Heading }
import ./shape { Shape }
import ./sheet { Sheet }

test "the tear runs the long way, and shows where the flap ends" {
  section = tear_open(Parcel(Shape(Sheet(1)), [Crease { heading: :south, offset: -20 }]))
  expect not section.tear.is_upright and 0 < section.tear.across < 12

  upright = tear_open(Parcel(Shape(Sheet(1)), [Crease { heading: :east, offset: -10 }]))
  expect upright.tear.is_upright
  expect upright.runs().map(run => run.layers) == [1, 2, 1]
  expect upright.columns.all(column => column.plies.all(ply => ply.microns == 2200))
}

type Offset = Int where -25 <= it <= 25

test "every parcel has a face to show, with its leaves in order from the bottom up" (
  folds: [(Heading, Offset); 4],
) {
  var parcel = Parcel(Shape(Sheet(1)), [])
  for (heading, offset) in folds {
    crease = Crease { heading, offset }
    if parcel.can_fold(crease) { parcel = parcel.folded(crease) }
  }

  columns = tear_open(parcel).columns
  expect not columns.is_empty()
  for column in columns {
    for i in 1..column.plies.size { expect column.plies[i - 1].leaf < column.plies[i].leaf }
  }
}
