// Serves the two halves of a bread on a banana leaf, with one torn face toward the customer.
import browser
import ./bread { Bread }
import ./layer_map { count_color }
import ./paint {
  Pen, begin_picture, fill_box, fill_oval, scatter, spare_pen, stroke_path, trace_path,
}
import ./parcel_picture { crust_color }
import ./torn_picture { TornBread }
import ./vector { Vector }
import ./verdict { Dish }

const picture_width = 720.0
const picture_height = 440.0

// The line on which the torn face stands.
const baseline = 362.0

// The halves are slow to draw, so each is drawn once and then only moved about.
pub type Plate { torn: TornBread, near_half: Pen, far_half: Pen }

pub fn Plate.new(bread: Bread, pixels: Int) -> Plate {
  torn = TornBread(bread, pixels)
  Plate {
    torn,
    near_half: picture_of(torn, 1.0, pixels),
    far_half: picture_of(torn, -1.0, pixels / 2),
  }
}

fn picture_of(torn: TornBread, side: F64, pixels: Int) -> Pen {
  pen = spare_pen(pixels)
  begin_picture(pen, picture_width)
  pen.translate(picture_width / 2.0, baseline)
  torn.draw_half(pen, side)
  pen
}

// As `opening` goes from 0 to 1, the halves part and the steam puffs them up.
pub fn Plate.draw(self, pen: Pen, opening: F64) {
  begin_picture(pen, picture_width)
  draw_leaf(pen)
  draw_dhal(pen, Vector { x: 96.0, y: 66.0 })
  middle = Vector { x: picture_width / 2.0, y: baseline }
  puff = 0.6 + 0.4 * opening
  size = 0.9 - 0.48 * opening
  place_half(pen, @far_half, middle + Vector { x: 210.0, y: -230.0 } * opening, Vector {
    x: size,
    y: size * puff,
  })

  place_half(pen, @near_half, middle, Vector { x: 1.0, y: puff })
  @draw_shards(pen, opening)
}

fn place_half(pen: Pen, half: Pen, position: Vector, scale: Vector) {
  pen.save()
  pen.translate(position.x, position.y)
  pen.scale(scale.x, scale.y)
  pen.draw_image(half.canvas, -picture_width / 2.0, -baseline, picture_width, picture_width)
  pen.restore()
}

// The more layers a bread has, the more flakes fall as it is torn.
fn Plate.draw_shards(self, pen: Pen, opening: F64) {
  for shard in 0..3 * (@torn.section.columns.map(column => column.plies.size).max() else 0) {
    center = Vector {
      x: picture_width / 2.0 + (scatter(shard, 1) - 0.5) * (400.0 + 270.0 * opening),
      y: baseline - 30.0 + (36.0 + 18.0 * scatter(shard, 2)) * opening,
    }

    corners = List.filled_by(4, i => {
      corner = Vector.polar(F64(i) * 1.6 + F64(shard), 2.0 + 8.0 * scatter(shard, i + 3))
      center + Vector { x: corner.x, y: corner.y * 0.5 }
    })

    trace_path(pen, corners)
    pen.fill_style = crust_color(@torn.bread.face * (2 + shard % 3) / 4).css()
    pen.fill()
  }
}

// A ruler under the torn face counts its layers, in green where they are what was ordered.
pub fn Plate.draw_counts(self, pen: Pen, dish: Dish) {
  pen.font = "bold 21px system-ui, sans-serif"
  pen.text_align = :center
  for run in @torn.section.runs() {
    left = picture_width / 2.0 + @torn.x_of(F64(run.from) - 0.5)
    width = F64(run.to - run.from + 1) * @torn.zoom
    fill_box(pen, left + 0.7, 392, width - 1.4, 32, 5, count_color(dish, run.layers))
    pen.fill_style = "#24160f"
    if width >= 13.0 * F64("{run.layers}".size) + 3.0 {
      pen.fill_text("{run.layers}", left + width / 2.0, 416)
    }
  }
}

fn draw_leaf(pen: Pen) {
  green = pen.create_linear_gradient(0, 0, 0, picture_height)
  green.add_color_stop(0, "#4f9a3c")
  green.add_color_stop(1, "#1f5c2a")
  pen.fill_style = green
  pen.fill_rect(0, 0, picture_width, picture_height)
  for vein in 0..90 {
    x = F64(vein) * 10.0
    color = if vein % 3 == 0 { "rgb(210 255 160 / 0.14)" } else { "rgb(0 30 0 / 0.1)" }
    stroke_path(
      pen,
      [Vector { x }, Vector { x: x * 1.25 - 230.0, y: picture_height }],
      1.0 + 2.0 * scatter(vein, 1),
      color,
    )
  }
}

fn draw_dhal(pen: Pen, center: Vector) {
  fill_oval(pen, center + Vector { y: 34.0 }, 66, 26, "rgb(8 30 8 / 0.4)")
  fill_oval(pen, center + Vector { y: 14.0 }, 62, 38, "#9aa3a4")
  fill_oval(pen, center, 68, 33, "#e2e6e3")
  fill_oval(pen, center + Vector { y: 2.0 }, 59, 26, "#dd9a22")
  for bit in 0..16 {
    offset = Vector.polar(F64(bit) * 2.4, 48.0 * scatter(bit, 2).sqrt())
    color = ["#f3c353", "#c2501f", "#f3c353", "#3f6b26"][bit % 4]
    fill_oval(pen, center + Vector { x: offset.x, y: 2.0 + offset.y * 0.4 }, 5, 2.4, color)
  }
}
