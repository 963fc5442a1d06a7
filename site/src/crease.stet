// Folding. A crease runs straight or at 45 degrees, so it takes each point of the counter exactly
// to another, and what lies over any point can be worked out with no rounding.
import math { tau }
import ./vector { Vector }

// A point of the counter in whole units, measured from the middle of the flat sheet.
pub data Point { x: Int, y: Int }

pub fn Point.position(self) -> Vector { Vector { x: F64(@x), y: F64(@y) } }

pub fn Point.nearest(position: Vector) -> Point {
  Point { x: position.x.round().to_int_clamped(), y: position.y.round().to_int_clamped() }
}

// The way in which a flap is carried.
pub table Heading | dx: Int | dy: Int {
  east            | 1       | 0
  south_east      | 1       | 1
  south           | 0       | 1
  south_west      | -1      | 1
  west            | -1      | 0
  north_west      | -1      | -1
  north           | 0       | -1
  north_east      | 1       | -1
}

pub fn Heading.is_diagonal(self) -> Bool { @dx != 0 and @dy != 0 }

// How far along this heading a point is. A diagonal step counts as two.
pub fn Heading.measure(self, point: Point) -> Int { @dx * point.x + @dy * point.y }

// The crease is the line of points that measure `offset`, and the flap is all that measure less.
pub data Crease { heading: Heading, offset: Int }

// This is positive in the flap, zero on the crease, and negative on the side that stays.
pub fn Crease.depth(self, point: Point) -> Int { @offset - @heading.measure(point) }

pub fn Crease.mirror(self, point: Point) -> Point {
  steps = if @heading.is_diagonal() { @depth(point) } else { 2 * @depth(point) }
  Point { x: point.x + steps * @heading.dx, y: point.y + steps * @heading.dy }
}

// Where this fold leaves the dough that was at a point.
pub fn Crease.carry(self, point: Point) -> Point {
  if @depth(point) > 0 { @mirror(point) } else { point }
}

// The fold that best carries one position to another, which has its crease halfway between them.
pub fn Crease.between(from: Vector, to: Vector) -> Crease {
  eighths = ((to - from).angle() / tau * 8.0).round().to_int_clamped()
  heading = Heading.all[eighths.floor_mod(8)]
  Crease { heading, offset: heading.measure(Point.nearest((from + to) / 2.0)) }
}

// Where a point of the flat sheet ends up, once these folds have been made in order. This is what
// folding means. It follows the dough forward, where the code below works back from the result.
pub spec fn landing(creases: [Crease], origin: (Int, Int)) -> (Int, Int) {
  last = creases.last() else return origin
  (x, y) = landing(creases[..creases.size - 1], origin)
  (dx, dy) = (last.heading.dx, last.heading.dy)
  depth = last.offset - (dx * x + dy * y)
  if depth <= 0 { return (x, y) }
  steps = 2 * depth / (dx * dx + dy * dy)
  (x + steps * dx, y + steps * dy)
}

// The points of the flat sheet that lie over a point after these folds, from the bottom up.
pub fn origins(creases: [Crease], point: Point) -> List<Point> {
  // Each point that the folds bring here is listed once, and no other is listed.
  claim every origin: Point {
    spec lands_here = landing(creases, (origin.x, origin.y)) == (point.x, point.y)
    result.count(it => it == origin) == if lands_here { 1 } else { 0 }
  }

  last = creases.last() else return [point]
  if last.depth(point) > 0 { return [] }
  earlier = creases[..creases.size - 1]
  under = origins(earlier, point)
  if last.depth(point) == 0 { return under }

  // A flap is turned upside down as it comes over.
  under + origins(earlier, last.mirror(point)).reversed()
}

// Whether one of these folds is made right through a point of the flat sheet.
pub spec fn is_bent(creases: [Crease], origin: (Int, Int)) -> Bool {
  last = creases.last() else return false
  earlier = creases[..creases.size - 1]
  (x, y) = landing(earlier, origin)
  last.heading.dx * x + last.heading.dy * y == last.offset or is_bent(earlier, origin)
}

// Whether any of these layers, each given as its point of the flat sheet, bends round a crease.
pub fn any_bends(creases: [Crease], layers: [Point]) -> Bool {
  claim result == layers.any(origin => is_bent(creases, (origin.x, origin.y)))

  for origin in layers {
    if bends(creases, origin) { return true }
  }

  false
}

fn bends(creases: [Crease], origin: Point) -> Bool {
  claim result == is_bent(creases, (origin.x, origin.y))

  var point = origin
  for i, crease in creases {
    invariant (point.x, point.y) == landing(creases[..i], (origin.x, origin.y))

    if crease.depth(point) == 0 { return true }
    point = crease.carry(point)
  }

  false
}
