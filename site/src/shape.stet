// Where a flat sheet's dough lies on the counter. The picture and the count of layers both ask
// here, so a hole that shows is a hole that counts.
import math { tau }
import ./patch { Patch }
import ./sheet { Sheet, average_microns, index_of, patch_count, radius_of, rings, wedges }
import ./vector { Vector }

// A torn patch opens into an oval, which points away from the middle of the sheet.
pub data Hole { center: Vector, half_length: F64, half_width: F64 }

pub fn Hole.has(self, position: Vector) -> Bool {
  outward = @center / @center.length()
  offset = position - @center
  lengthwise = offset.along(outward) / @half_length
  sideways = offset.along(Vector { x: -outward.y, y: outward.x }) / @half_width
  lengthwise * lengthwise + sideways * sideways < 1.0
}

// Each list of numbers has one for each patch. A radius is that of the patch's outer edge.
pub type Shape {
  radii: List<F64>,
  pub readonly microns: List<F64>,
  pub readonly average_microns: Int,
  pub readonly holes: List<Hole>,
}

pub fn Shape.new(sheet: Sheet) -> Shape {
  // There is a hole for each torn patch, and so none in a sheet that is whole.
  claim result.holes.size == sheet.patches.count(patch => patch.is_torn)

  shape_of(sheet.patches)
}

// This gets only the patches, so that drying and oiling plainly can't change a shape.
fn shape_of(patches: [Patch]) -> Shape {
  radii = List.filled_by(patch_count, index => radius_of(patches, index / rings, index % rings))
  var holes = List<Hole>()
  for index, patch in patches {
    if not patch.is_torn { continue }
    (inner, outer) = (if index % rings == 0 { 0.0 } else { radii[index - 1] }, radii[index])
    middle = (inner + outer) / 2.0
    holes.push(Hole {
      center: Vector.polar(F64(index / rings) * tau / F64(wedges), middle),
      half_length: 0.62 * (outer - inner),
      half_width: 0.85 * middle * tau / F64(wedges),
    })
  }

  microns = patches.map(patch => F64(patch.microns()))
  Shape { radii, microns, average_microns: average_microns(patches), holes }
}

// A direction, as the two wedges on either side of it and how far it is from the first.
data Bearing { before: Int, after: Int, share: F64 }

fn Bearing.new(angle: F64) -> Bearing {
  turns = angle / tau * F64(wedges)
  before = turns.floor().to_int_clamped(-wedges, wedges).floor_mod(wedges)
  Bearing { before, after: (before + 1) % wedges, share: turns - turns.floor() }
}

fn Bearing.blend(self, values: [F64], ring: Int) -> F64 {
  values[index_of(@before, ring)] * (1.0 - @share) + values[index_of(@after, ring)] * @share
}

// How far out the edge is, at an angle of up to a turn either way.
pub fn Shape.edge(self, angle: F64) -> F64 { Bearing(angle).blend(@radii, rings - 1) }

pub fn Shape.has_dough(self, position: Vector) -> Bool {
  position.length() <= @edge(position.angle()) and not @holes.any(hole => hole.has(position))
}

// Given a value for each patch, this blends those of the patches round a position.
pub fn Shape.sample(self, values: [F64], position: Vector) -> F64 {
  bearing = Bearing(position.angle())
  distance = position.length()
  var inner_edge = 0.0, last_middle = 0.0, last_value = bearing.blend(values, 0)
  for ring in 0..rings {
    outer_edge = bearing.blend(@radii, ring)
    middle = (inner_edge + outer_edge) / 2.0
    value = bearing.blend(values, ring)
    if distance < middle {
      return last_value + (value - last_value) * (distance - last_middle) / (middle - last_middle)
    }

    inner_edge = outer_edge
    last_middle = middle
    last_value = value
  }

  last_value
}
