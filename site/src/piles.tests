// A slow, plain model of folding, to compare with. It lays out every point of a sheet, and turns
// each flap over as a cook would. It shares nothing with the game but where the flat dough is.
import ./crease { Crease, Point }
import ./parcel { Parcel }

// The points of the flat sheet that lie over one point, from the bottom up.
pub data Pile { layers: List<Point> = [], is_bent: Bool = false }

pub fn piles_of(parcel: Parcel) -> Map<Point, Pile> {
  var piles = Map<Point, Pile>()
  for y in -140..=140 {
    for x in -140..=140 {
      point = Point { x, y }
      if parcel.shape.has_dough(point.position()) { piles[point] = Pile { layers: [point] } }
    }
  }

  for crease in parcel.creases { piles = folded(piles, crease) }
  piles
}

fn folded(piles: Map<Point, Pile>, crease: Crease) -> Map<Point, Pile> {
  (dx, dy) = (crease.heading.dx, crease.heading.dy)
  var result = Map<Point, Pile>(), flap = List<(Point, Pile)>()
  for point, pile in piles {
    depth = crease.offset - dx * point.x - dy * point.y
    if depth > 0 {
      steps = 2 * depth / (dx * dx + dy * dy)
      flap.push((Point { x: point.x + steps * dx, y: point.y + steps * dy }, pile))
    } else {
      result[point] = Pile { layers: pile.layers, is_bent: pile.is_bent or depth == 0 }
    }
  }

  for (point, pile) in flap {
    edit under = result.get_or_insert(point, Pile {})
    under.layers += pile.layers.reversed()
    if pile.is_bent { under.is_bent = true }
  }

  result
}
