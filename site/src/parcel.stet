// A parcel is a sheet and the folds that have been made in it. The third rule of the stall is kept
// here: the layers at a point are the thicknesses of sheet that have been folded over it.
import ./crease { Crease, Point, is_on_a_crease, landing, origins }
import ./shape { Shape }
import ./vector { Vector }

// Five folds in half make 32 layers, which is more than anyone orders.
pub const most_folds = 5

// A parcel is judged at points that are this far apart.
pub const bite_spacing = 4

// The layers at one point of a parcel, and how thick they are together.
pub data Bite { at: Point, layers: Int, microns: Int }

pub data Bounds { left: Int, top: Int, right: Int, bottom: Int }

pub fn Bounds.width(self) -> Int { @right - @left }
pub fn Bounds.height(self) -> Int { @bottom - @top }

pub fn Bounds.center(self) -> Vector {
  Vector { x: F64(@left + @right), y: F64(@top + @bottom) } / 2.0
}

// The layers over a point from the bottom up, each as the point of the flat sheet that it came
// from.
pub fn layers_over(shape: Shape, creases: [Crease], point: Point) -> List<Point> {
  // There is one layer for each bit of dough that the folds bring here, and there are no others.
  claim every origin: Point {
    spec lands_here = landing(creases, (origin.x, origin.y)) == (point.x, point.y)
    result.count(it => it == origin)
      == if lands_here and shape.has_dough(origin.position()) { 1 } else { 0 }
  }

  origins(creases, point).filter(origin => shape.has_dough(origin.position()))
}

pub type Parcel {
  pub readonly shape: Shape,
  pub readonly creases: List<Crease>,
  pub readonly bounds: Bounds,
  pub readonly bites: List<Bite>,
}
  // What a customer bites is what was folded.
  claim every bite in @bites { bite.layers == layers_over(@shape, @creases, bite.at).size }

pub fn Parcel.new(take shape: Shape, take creases: List<Crease>) -> Parcel {
  claim identical(result.shape, shape) and result.creases == creases

  bounds = bounds_of(shape, creases)
  var bites = List<Bite>()
  for y in bounds.top..=bounds.bottom by bite_spacing {
    for x in bounds.left..=bounds.right by bite_spacing {
      at = Point { x, y }
      layers = layers_over(shape, creases, at)

      // A crease has no width, so it mustn't stand for a whole row of bites with half the layers.
      if layers.is_empty() or is_on_a_crease(creases, at) { continue }
      microns = layers.sum(origin => microns_at(shape, origin))
      bites.push(Bite { at, layers: layers.size, microns })
    }
  }

  Parcel { shape, creases, bounds, bites }
}

pub fn microns_at(shape: Shape, origin: Point) -> Int {
  shape.sample(shape.microns, origin.position()).round().to_int_clamped()
}

// This follows a grid of the sheet's points through the folds. It then leaves a margin for the
// dough between those points.
fn bounds_of(shape: Shape, creases: [Crease]) -> Bounds {
  var xs = List<Int>(), ys = List<Int>()
  for y in -132..=132 by bite_spacing {
    for x in -132..=132 by bite_spacing {
      var point = Point { x, y }
      if point.position().length() > shape.edge(point.position().angle()) { continue }
      for crease in creases { point = crease.carry(point) }
      xs.push(point.x)
      ys.push(point.y)
    }
  }

  margin = bite_spacing - 1
  Bounds {
    left: (xs.min() else 0) - margin,
    top: (ys.min() else 0) - margin,
    right: (xs.max() else 0) + margin,
    bottom: (ys.max() else 0) + margin,
  }
}

pub fn Parcel.layers_at(self, point: Point) -> List<Point> { layers_over(@shape, @creases, point) }

// A fold needs more than a sliver of dough on each side of its crease.
pub fn Parcel.can_fold(self, crease: Crease) -> Bool {
  lifted = @bites.count(bite => crease.depth(bite.at) > 0)
  @creases.size < most_folds and min(lifted, @bites.size - lifted) * 25 > @bites.size
}

pub fn Parcel.folded(self, crease: Crease) -> Parcel { Parcel(@shape, @creases + [crease]) }

// The fewest and the most layers, leaving out a seventh of the bites at each extreme.
pub fn Parcel.usual_layers(self) -> (Int, Int) {
  counts = @bites.map(bite => bite.layers).sorted()
  if counts.is_empty() { return (0, 0) }
  (counts[counts.size / 7], counts[counts.size - 1 - counts.size / 7])
}

// The thickness of an average layer.
pub fn Parcel.layer_microns(self) -> Int {
  if @bites.is_empty() { return 0 }
  @bites.sum(bite => bite.microns) / @bites.sum(bite => bite.layers)
}
