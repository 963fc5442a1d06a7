// Where everything stands, in the stage's own units. The stage is scaled to fit the window.
import ./kitchen { Place }
import ./queue { Seat, seat_count }
import ./vector { Vector }

pub const street_height = 200.0
pub const tray_radius = 138.0
pub const bowl_radius = 66.0

pub data Rectangle { x: F64, y: F64, width: F64, height: F64 }

pub data Layout {
  is_tall: Bool,
  width: F64,
  height: F64,
  places: List<Vector>,
  griddle: Rectangle,
  dough_tub: Vector,
  oil_bowl: Vector,
  bin: Vector,
}

fn at(x: F64, y: F64) -> Vector { Vector { x, y } }

pub const wide = Layout {
  is_tall: false,
  width: 1280.0,
  height: 810.0,
  places: [at(410, 356), at(725, 356), at(410, 650), at(725, 650), at(1085, 370), at(1085, 630)],
  griddle: Rectangle { x: 920.0, y: 228.0, width: 330.0, height: 556.0 },
  dough_tub: at(125, 316),
  oil_bowl: at(125, 502),
  bin: at(125, 688),
}

pub const tall = Layout {
  is_tall: true,
  width: 620.0,
  height: 1220.0,
  places: [at(160, 352), at(460, 352), at(160, 644), at(460, 644), at(165, 924), at(455, 924)],
  griddle: Rectangle { x: 18.0, y: 806.0, width: 584.0, height: 246.0 },
  dough_tub: at(120, 1130),
  oil_bowl: at(310, 1130),
  bin: at(500, 1130),
}

pub fn Layout.seat_width(self) -> F64 { @width / F64(seat_count) }

pub type Target = place(Place) | dough_tub | oil_bowl | bin | seat(Seat)

pub fn Layout.target_at(self, position: Vector) -> Target? {
  if not (0.0 <= position.x < @width and 0.0 <= position.y < @height) { return none }
  if position.y < street_height {
    return :seat((position.x / @seat_width()).floor().to_int_clamped(0, seat_count - 1))
  }

  if (position - @dough_tub).length() < bowl_radius + 10.0 { return :dough_tub }
  if (position - @oil_bowl).length() < bowl_radius + 10.0 { return :oil_bowl }
  if (position - @bin).length() < bowl_radius + 10.0 { return :bin }
  nearest = try @places.min_by(center => (position - center).length())
  if (position - nearest).length() > tray_radius + 25.0 { return none }
  :place(try @places.find(nearest))
}
