// What shows where a bread is torn open: the layers over each point of a line through its middle.
import ./crease { Point, any_bends }
import ./parcel { Parcel, is_countable, layers_over, microns_at }

// Each fold splits the sheet's leaves in two. They are numbered from the bottom of the pile up, so
// one leaf can be followed from column to column.
pub data Ply { leaf: Int, microns: Int }

// A column is this far along the tear, and has its plies from the bottom up.
pub data Column { along: Int, plies: List<Ply> }

// The tear runs the long way. It is at `y = across`, or if it is upright, at `x = across`.
pub data Tear { is_upright: Bool, across: Int }

pub fn Tear.point(self, along: Int) -> Point {
  if @is_upright { Point { x: @across, y: along } } else { Point { x: along, y: @across } }
}

pub data Section { tear: Tear, columns: List<Column> }

pub fn Section.middle(self) -> F64 {
  F64((@columns.first()?.along else 0) + (@columns.last()?.along else 0)) / 2.0
}

// Whether these points of a tear are in order, and take in all of the dough on it that can be
// counted.
pub spec fn is_span(parcel: Parcel, tear: Tear, span: [Int]) -> Bool {
  (every i in 1..span.size { span[i - 1] < span[i] }) and every along: Int {
    spec at = tear.point(along)
    if parcel.bounds.has(at) and is_countable(parcel.shape, parcel.creases, at) { span.has(along) }
  }
}

pub fn tear_open(parcel: Parcel) -> Section {
  // The torn face has just the layers that were folded there.
  claim every column in result.columns {
    column.plies.size
      == layers_over(parcel.shape, parcel.creases, result.tear.point(column.along)).size
  }

  // It leaves out no dough on its line but a crease, and has no column twice or out of order.
  claim is_span(parcel, result.tear, result.columns.map(column => column.along))

  // Whatever can be bitten has a face to show.
  claim if not parcel.bites.is_empty() { not result.columns.is_empty() }

  (tear, span) = choose_tear(parcel)
  var columns = List<Column>()
  for i, along in span {
    invariant columns.map(column => column.along) == span[..i]

    layers = parcel.layers_at(tear.point(along))
    columns.push(Column { along, plies: layers.map(origin => ply_from(parcel, origin)) })
  }

  Section { tear, columns }
}

// Of the lines near the middle of the dough, this takes the one that shows the most. One of them
// goes through a bite, since in a narrow bread the others may all run along creases.
fn choose_tear(parcel: Parcel) -> (Tear, List<Int>) {
  claim is_span(parcel, result.0, result.1)
  claim if not parcel.bites.is_empty() { not result.1.is_empty() }

  is_upright = parcel.bounds.height() > parcel.bounds.width()
  middle = parcel.bites.sum(bite => line_of(bite.at, is_upright)) / max(1, parcel.bites.size)
  nearest = parcel.bites.min_by(bite => (line_of(bite.at, is_upright) - middle).abs())
  var best = Tear {
    is_upright,
    across: nearest.map(bite => line_of(bite.at, is_upright)) else middle,
  }

  var longest = span_of(parcel, best)
  prove if nearest is some(bite) {
    is_countable(parcel.shape, parcel.creases, bite.at)
      and best.point(line_of(bite.at, not is_upright)) == bite.at
      and longest.has(line_of(bite.at, not is_upright))
  }

  for across in [middle, middle - 3, middle + 3] {
    other = Tear { is_upright, across }
    span = span_of(parcel, other)
    if span.size > longest.size {
      best = other
      longest = span
    }
  }

  (best, longest)
}

fn line_of(point: Point, is_upright: Bool) -> Int {
  if is_upright { point.x } else { point.y }
}

// The points of a tear from its first dough to its last, apart from those that are on a crease.
fn span_of(parcel: Parcel, tear: Tear) -> List<Int> {
  claim is_span(parcel, tear, result)

  bounds = parcel.bounds
  (from, to) = if tear.is_upright {
    (bounds.top, bounds.bottom)
  } else {
    (bounds.left, bounds.right)
  }

  var span = List<Int>(), length = 0
  for along in from..to + 1 {
    invariant (every i in 1..span.size { span[i - 1] < span[i] })
      and every earlier in span { earlier < along }
    invariant every earlier in from..along {
      if is_countable(parcel.shape, parcel.creases, tear.point(earlier)) {
        span[..length].has(earlier)
      }
    }

    layers = parcel.layers_at(tear.point(along))
    if any_bends(parcel.creases, layers) or (layers.is_empty() and span.is_empty()) { continue }
    span.push(along)
    if not layers.is_empty() { length = span.size }
  }

  span[..length]
}

fn ply_from(parcel: Parcel, origin: Point) -> Ply {
  var point = origin, leaf = 0, leaves = 1
  for crease in parcel.creases {
    leaves *= 2
    if crease.depth(point) > 0 { leaf = leaves - 1 - leaf }
    point = crease.carry(point)
  }

  Ply { leaf, microns: microns_at(parcel.shape, origin) }
}

// A stretch of the tear that has one count of layers.
pub data Run { from: Int, to: Int, layers: Int }

pub fn Section.runs(self) -> List<Run> {
  var runs = List<Run>()
  for column in @columns {
    if runs.last()?.layers == column.plies.size {
      runs[runs.size - 1].to = column.along
    } else {
      from = runs.last().map(run => run.to + 1) else column.along
      runs.push(Run { from, to: column.along, layers: column.plies.size })
    }
  }

  runs
}
