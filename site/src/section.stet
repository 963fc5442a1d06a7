// What shows where a bread is torn open: the layers over each point of a line through its middle.
import ./crease { Point, is_on_a_crease }
import ./parcel { Parcel, layers_over, microns_at }

// Each fold splits the sheet's leaves in two. They are numbered from the bottom of the pile up, so
// one leaf can be followed from column to column.
pub data Ply { leaf: Int, microns: Int }

// A column is this far along the tear, and has its plies from the bottom up.
pub data Column { along: Int, plies: List<Ply> }

// The tear runs the long way. It is at `y = across`, or if it is upright, at `x = across`.
pub data Tear { is_upright: Bool, across: Int }

pub fn Tear.point(self, along: Int) -> Point {
  if @is_upright { Point { x: @across, y: along } } else { Point { x: along, y: @across } }
}

pub data Section { tear: Tear, columns: List<Column> }

pub fn Section.middle(self) -> F64 {
  F64((@columns.first()?.along else 0) + (@columns.last()?.along else 0)) / 2.0
}

pub fn tear_open(parcel: Parcel) -> Section {
  // The torn face has just the layers that were folded there.
  claim every column in result.columns {
    column.plies.size
      == layers_over(parcel.shape, parcel.creases, result.tear.point(column.along)).size
  }

  tear = choose_tear(parcel)
  var columns = List<Column>()
  for along in span_of(parcel, tear) {
    layers = parcel.layers_at(tear.point(along))
    columns.push(Column { along, plies: layers.map(origin => ply_from(parcel, origin)) })
  }

  Section { tear, columns }
}

// Of the lines near the middle of the dough, this takes the one that shows the most.
fn choose_tear(parcel: Parcel) -> Tear {
  is_upright = parcel.bounds.height() > parcel.bounds.width()
  total = parcel.bites.sum(bite => if is_upright { bite.at.x } else { bite.at.y })
  middle = total / max(1, parcel.bites.size)
  var best = Tear { is_upright, across: middle }
  for shift in [-3, 3] {
    other = Tear { is_upright, across: middle + shift }
    if span_of(parcel, other).size > span_of(parcel, best).size { best = other }
  }

  best
}

// The points of a tear from its first dough to its last, apart from those that are on a crease.
fn span_of(parcel: Parcel, tear: Tear) -> List<Int> {
  bounds = parcel.bounds
  (from, to) = if tear.is_upright {
    (bounds.top, bounds.bottom)
  } else {
    (bounds.left, bounds.right)
  }

  points = List
    .filled_by(to - from + 1, step => from + step)
    .filter(along => not is_on_a_crease(parcel.creases, tear.point(along)))
  first = points.find_where(along => has_dough(parcel, tear, along)) else return []
  last = points.find_last_where(along => has_dough(parcel, tear, along)) else first
  points[first..=last]
}

fn has_dough(parcel: Parcel, tear: Tear, along: Int) -> Bool {
  not parcel.layers_at(tear.point(along)).is_empty()
}

fn ply_from(parcel: Parcel, origin: Point) -> Ply {
  var point = origin, leaf = 0, leaves = 1
  for crease in parcel.creases {
    leaves *= 2
    if crease.depth(point) > 0 { leaf = leaves - 1 - leaf }
    point = crease.carry(point)
  }

  Ply { leaf, microns: microns_at(parcel.shape, origin) }
}

// A stretch of the tear that has one count of layers.
pub data Run { from: Int, to: Int, layers: Int }

pub fn Section.runs(self) -> List<Run> {
  var runs = List<Run>()
  for column in @columns {
    if runs.last()?.layers == column.plies.size {
      runs[runs.size - 1].to = column.along
    } else {
      from = runs.last().map(run => run.to + 1) else column.along
      runs.push(Run { from, to: column.along, layers: column.plies.size })
    }
  }

  runs
}
