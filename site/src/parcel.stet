// A parcel is a sheet and the folds that have been made in it. The third rule of the stall is kept
// here: the layers at a point are the thicknesses of sheet that have been folded over it.
import ./crease { Crease, Heading, Point, any_bends, is_bent, landing, origins }
import ./shape { Shape }
import ./vector { Vector }

// Five folds in half make 32 layers, which is more than anyone orders.
pub const most_folds = 5

// A parcel is judged at one point in this many. They make a tilted grid, about four units apart.
// An upright one would line up with the creases, and could miss a whole strip between two of them.
pub const points_per_bite = 17

pub spec fn is_bitten(x: Int, y: Int) -> Bool { (x + 4 * y).floor_mod(points_per_bite) == 0 }

// Any line that a crease could take has just its share of those points.
pub proof fn bites_are_even(x: Int, y: Int, heading: Heading) {
  claim range_list(0, points_per_bite)
      .count(step => is_bitten(x + step * heading.dx, y + step * heading.dy))
    == 1
}

// The layers at one point of a parcel.
pub data Bite { at: Point, layers: Int }

pub data Bounds { left: Int, top: Int, right: Int, bottom: Int }

pub fn Bounds.width(self) -> Int { @right - @left }
pub fn Bounds.height(self) -> Int { @bottom - @top }

pub spec fn Bounds.has(self, point: Point) -> Bool {
  @left <= point.x <= @right and @top <= point.y <= @bottom
}

pub fn Bounds.center(self) -> Vector {
  Vector { x: F64(@left + @right), y: F64(@top + @bottom) } / 2.0
}

// The layers over a point from the bottom up, each as the point of the flat sheet that it came
// from.
pub fn layers_over(shape: Shape, creases: [Crease], point: Point) -> List<Point> {
  // There is one layer for each bit of dough that the folds bring here, and there are no others.
  claim every origin: Point {
    spec lands_here = landing(creases, (origin.x, origin.y)) == (point.x, point.y)
    result.count(it => it == origin)
      == if lands_here and shape.has_dough(origin.position()) { 1 } else { 0 }
  }

  origins(creases, point).filter(origin => shape.has_dough(origin.position()))
}

pub fn is_on_a_crease(shape: Shape, creases: [Crease], point: Point) -> Bool {
  any_bends(creases, layers_over(shape, creases, point))
}

pub type Parcel {
  pub readonly shape: Shape,
  pub readonly creases: List<Crease>,
  pub readonly bounds: Bounds,
  pub readonly bites: List<Bite>,
}
  // What a customer bites is what was folded.
  claim every bite in @bites { bite.layers == layers_over(@shape, @creases, bite.at).size }
  // No bite is picked or left out for its layers: each point of the grid that has dough gets one.
  claim every bite in @bites { @bounds.has(bite.at) }
  claim every at: Point {
    if @bounds.has(at) {
      spec is_bite = is_bitten(at.x, at.y) and is_countable(@shape, @creases, at)
      @bites.count(bite => bite.at == at) == if is_bite { 1 } else { 0 }
    }
  }

// A crease has no width, so it mustn't stand for a row of bites with half the layers.
pub spec fn is_countable(shape: Shape, creases: [Crease], at: Point) -> Bool {
  layers = layers_over(shape, creases, at)
  not layers.is_empty() and not layers.any(origin => is_bent(creases, (origin.x, origin.y)))
}

pub fn Parcel.new(take shape: Shape, take creases: List<Crease>) -> Parcel {
  claim identical(result.shape, shape) and result.creases == creases

  bounds = bounds_of(shape, creases)
  bites = bites_at(shape, creases, bitten_points(bounds))
  Parcel { shape, creases, bounds, bites }
}

fn bites_at(shape: Shape, creases: [Crease], points: [Point]) -> List<Bite> {
  claim every bite in result {
    points.has(bite.at) and bite.layers == layers_over(shape, creases, bite.at).size
  }

  claim every point in points {
    result.count(bite => bite.at == point)
      == if is_countable(shape, creases, point) { points.count(it => it == point) } else { 0 }
  }

  var bites = List<Bite>()
  for i, at in points {
    invariant every bite in bites {
      points[..i].has(bite.at) and is_countable(shape, creases, bite.at)
    }

    invariant every point in points {
      if is_countable(shape, creases, point) {
        bites.count(bite => bite.at == point) == points[..i].count(it => it == point)
      }
    }

    layers = layers_over(shape, creases, at)
    if layers.is_empty() or any_bends(creases, layers) { continue }
    bites.push(Bite { at, layers: layers.size })
  }

  bites
}

fn bitten_points(bounds: Bounds) -> List<Point> {
  claim every point: Point {
    result.count(it => it == point)
      == if bounds.has(point) and is_bitten(point.x, point.y) { 1 } else { 0 }
  }

  var points = List<Point>()
  for y in bounds.top..bounds.bottom + 1 {
    var x = bounds.left + (-4 * y - bounds.left).floor_mod(points_per_bite)
    while x <= bounds.right {
      invariant every point: Point {
        spec is_passed = point.y < y or (point.y == y and point.x < x)
        points.count(it => it == point)
          == if is_passed and bounds.has(point) and is_bitten(point.x, point.y) { 1 } else { 0 }
      }

      points.push(Point { x, y })
      x += points_per_bite
    }
  }

  points
}

pub fn microns_at(shape: Shape, origin: Point) -> Int {
  shape.sample(shape.microns, origin.position()).round().to_int_clamped()
}

// This follows a grid of the sheet's points through the folds. It then leaves a margin for the
// dough between those points.
fn bounds_of(shape: Shape, creases: [Crease]) -> Bounds {
  spacing = 4
  var xs = List<Int>(), ys = List<Int>()
  for y in -132..=132 by spacing {
    for x in -132..=132 by spacing {
      var point = Point { x, y }
      if point.position().length() > shape.edge(point.position().angle()) { continue }
      for crease in creases { point = crease.carry(point) }
      xs.push(point.x)
      ys.push(point.y)
    }
  }

  margin = spacing
  Bounds {
    left: (xs.min() else 0) - margin,
    top: (ys.min() else 0) - margin,
    right: (xs.max() else 0) + margin,
    bottom: (ys.max() else 0) + margin,
  }
}

pub fn Parcel.layers_at(self, point: Point) -> List<Point> { layers_over(@shape, @creases, point) }

// A fold needs more than a sliver of dough on each side of its crease. It also has to leave a bite,
// which it might not in a rope of dough that is all creases.
pub fn Parcel.can_fold(self, crease: Crease) -> Bool {
  lifted = @bites.count(bite => crease.depth(bite.at) > 0)
  creases = @creases + [crease]
  @creases.size < most_folds
    and min(lifted, @bites.size - lifted) * 25 > @bites.size
    and @bites.any(
      bite => crease.depth(bite.at) < 0 and not is_on_a_crease(@shape, creases, bite.at)
    )
}

pub fn Parcel.folded(self, crease: Crease) -> Parcel { Parcel(@shape, @creases + [crease]) }

// A bread's layers earn one star, and one more for each time that this percentage of its bites is
// right. `judge` gives the stars, and a parcel's label has to agree with it.
pub const share_per_star = 18
const five_star_share = 4 * share_per_star

// The fewest and the most layers, leaving out a fifth of the bites at each extreme. Up to a sixth
// of them can be on the ragged rim of a round that was folded perfectly. The range is then widened,
// if need be, until it takes in enough of the bites for five stars.
pub fn Parcel.usual_layers(self) -> (Int, Int) {
  claim if @bites.is_empty() { result == (0, 0) }
  claim @bites.count(bite => result.0 <= bite.layers <= result.1) * 100 >= @bites.size * 72

  counts = @bites.map(bite => bite.layers).sorted()
  if counts.is_empty() { return (0, 0) }
  var fewest = counts[counts.size / 5], most = counts[counts.size - 1 - counts.size / 5]
  while @bites.count(bite => fewest <= bite.layers <= most) * 100 < @bites.size * five_star_share {
    has_more_below = counts.count(it => it < fewest) > counts.count(it => it > most)
    if has_more_below { fewest -= 1 } else { most += 1 }
  }

  (fewest, most)
}

// The thickness of an average layer, which folding doesn't change.
pub fn Parcel.layer_microns(self) -> Int { @shape.average_microns }
