// Shows where a bread had the layers that were ordered, and where it didn't.
import browser
import ./crease { Point, is_on_a_crease }
import ./paint { Pen, begin_picture, stroke_path }
import ./parcel { Parcel }
import ./section { tear_open }
import ./verdict { Dish }

pub fn count_color(dish: Dish, layers: Int) -> Str {
  if layers < dish.fewest { "#f7b39b" } else if layers > dish.most { "#c3aef0" } else { "#a9e08a" }
}

// The bread from above, colored by its layers, with a line where it was torn.
pub fn draw_map(pen: Pen, parcel: Parcel, dish: Dish) {
  tear = tear_open(parcel).tear
  bounds = parcel.bounds
  size = F64(max(bounds.width(), bounds.height())) + 8.0
  begin_picture(pen, size)
  pen.translate(size / 2.0, size / 2.0)
  if tear.is_upright { pen.transform(0, 1, 1, 0, 0, 0) }
  pen.translate(-bounds.center().x, -bounds.center().y)
  for y in bounds.top..=bounds.bottom {
    for x in bounds.left..=bounds.right {
      point = Point { x, y }
      layers = parcel.layers_at(point).size
      if layers == 0 or is_on_a_crease(parcel.creases, point) { continue }
      pen.fill_style = count_color(dish, layers)
      pen.fill_rect(F64(x) - 1.0, F64(y) - 1.0, 2.4, 2.4)
    }
  }

  pen.set_line_dash([3, 3])
  stroke_path(pen, [-400, 400].map(along => tear.point(along).position()), size / 90.0, "#24160f")
}
