import ./crease { Crease, Heading }
import ./helpers { folded_at_random, folded_by, ragged_sheet, thin_sheet }
import ./piles { piles_of }
import ./shape { Shape }
import ./sheet { Sheet }

test "the tear runs the long way, and shows where the flap ends" {
  section = tear_open(Parcel(Shape(Sheet(1)), [Crease { heading: :south, offset: -20 }]))
  expect not section.tear.is_upright and 0 < section.tear.across < 12

  upright = tear_open(Parcel(Shape(Sheet(1)), [Crease { heading: :east, offset: -10 }]))
  expect upright.tear.is_upright
  expect upright.runs().map(run => run.layers) == [1, 2, 1]
  expect upright.columns.all(column => column.plies.all(ply => ply.microns == 2200))
}

type Offset = Int where -25 <= it <= 25

test "every parcel has a face to show, with its leaves in order from the bottom up" (
  folds: [(Heading, Offset); 4],
) {
  var parcel = Parcel(Shape(Sheet(1)), [])
  for (heading, offset) in folds {
    crease = Crease { heading, offset }
    if parcel.can_fold(crease) { parcel = parcel.folded(crease) }
  }

  columns = tear_open(parcel).columns
  expect not columns.is_empty()
  for column in columns {
    for i in 1..column.plies.size { expect column.plies[i - 1].leaf < column.plies[i].leaf }
  }
}

fn expect_plain_face(parcel: Parcel) {
  Section { tear, columns } = tear_open(parcel)
  piles = piles_of(parcel)
  var expected = List<(Int, List<Int>)>()
  for along in -400..=400 {
    pile = piles.get(tear.point(along)) else continue
    if not pile.is_bent {
      expected.push((along, pile.layers.map(origin => microns_at(parcel.shape, origin))))
    }
  }

  shown = columns.filter(column => not column.plies.is_empty())
  expect not shown.is_empty()
  expect shown.map(column => (column.along, column.plies.map(ply => ply.microns))) == expected

  // The tear goes through the middle of the dough, and not along some edge of it.
  lines = piles.keys().map(point => if tear.is_upright { point.x } else { point.y })
  expect (tear.across - lines.sum() / lines.size).abs() <= 5
}

test "the face has every layer of a plain model along its line, each as thick and in its place" {
  set_time_limit(2m)
  for sheet in [Sheet(2, wobble: 0.05), ragged_sheet(), thin_sheet()] {
    for seed in 0..8 { expect_plain_face(folded_at_random(sheet, seed)) }
  }
}

test "a rope of dough has a face, though the lines near its middle are all creases" {
  folds = [(Heading.west, -2), (:west, 21), (:west, 33), (:east, -35), (:west, 32)]
  expect_plain_face(folded_by(Sheet(1, wobble: 0.05), folds))
}

test "the ruler's runs cover the face from end to end, each with the layers of its columns" (
  seed: u8,
) {
  section = tear_open(folded_at_random(Sheet(seed, wobble: 0.05), seed))
  runs = section.runs()
  expect runs.first()?.from == section.columns.first()?.along
  expect runs.last()?.to == section.columns.last()?.along
  for i in 1..runs.size {
    expect runs[i].from == runs[i - 1].to + 1 and runs[i].layers != runs[i - 1].layers
  }

  for column in section.columns {
    expect runs.first_where(run => run.from <= column.along <= run.to)?.layers == column.plies.size
  }
}
