// Shows where a bread had the layers that were ordered, and where it didn't.
import browser
import ./crease { Point, any_bends }
import ./paint { Pen, begin_picture, stroke_path }
import ./parcel { Parcel }
import ./section { tear_open }
import ./vector { Vector }
import ./verdict { Dish }

pub fn count_color(dish: Dish, layers: Int) -> Str {
  if layers < dish.fewest { "#f7b39b" } else if layers > dish.most { "#c3aef0" } else { "#a9e08a" }
}

// The bread from above, colored by its layers, and turned so that the dashed tear runs across it.
pub fn draw_map(pen: Pen, parcel: Parcel, dish: Dish) {
  tear = tear_open(parcel).tear
  pixels = pen.canvas.width
  scale = F64(max(parcel.bounds.width(), parcel.bounds.height()) + 8) / F64(pixels)
  corner = parcel.bounds.center() - Vector { x: 0.5, y: 0.5 } * F64(pixels) * scale
  begin_picture(pen, F64(pixels))
  if tear.is_upright { pen.transform(0, 1, 1, 0, 0, 0) }
  for y in 0..pixels by 2 {
    for x in 0..pixels by 2 {
      layers = layers_near(parcel, Point.nearest(corner + Point { x, y }.position() * scale))
      if layers == 0 { continue }
      pen.fill_style = count_color(dish, layers)
      pen.fill_rect(x, y, 2, 2)
    }
  }

  ends = [-400, 400].map(along => (tear.point(along).position() - corner) / scale)
  pen.set_line_dash([7, 7])
  stroke_path(pen, ends, 2, "#24160f")
}

// A crease has no width, so it takes the color of what is beside it.
fn layers_near(parcel: Parcel, point: Point) -> Int {
  layers = parcel.layers_at(point)
  if not any_bends(parcel.creases, layers) { return layers.size }
  parcel.layers_at(Point { x: point.x + 1, y: point.y + 2 }).size
}
