// Draws a served bread torn in two on a banana leaf, with one torn face toward the customer.
import browser
import ./bread { Bread, Shade, shade_of }
import ./crease { Point, is_on_a_crease }
import ./crumb { Crumb, Knot, lay_out }
import ./paint {
  Color, Pen, begin_picture, fill_box, fill_circle, fill_glow, fill_oval, rgb, scatter, spare_pen,
  stroke_path, trace_path,
}
import ./parcel_picture { crust_color, stamp }
import ./section { Section, tear_open }
import ./sprites { portrait_of, swelling }
import ./vector { Vector }
import ./verdict { Dish }

pub const picture_width = 720.0
pub const picture_height = 440.0

// The line on which the torn face stands.
const baseline = 362.0

// The top of the bread is seen from the side, so it is this much shallower than it is wide.
const foreshortening = 0.42

// The zoom is in the picture's units for each of the counter's, and `xs` has each column's place.
pub type TornBread {
  bread: Bread,
  section: Section,
  crust: Pen,
  shaded_crust: Pen,
  zoom: F64,
  xs: List<F64>,
}

pub fn TornBread.new(bread: Bread) -> TornBread {
  section = tear_open(bread.parcel)
  bounds = bread.parcel.bounds
  zoom = min(590.0 / F64(max(bounds.width(), bounds.height())), 7.2)
  crust = portrait_of(bread)
  var torn = TornBread { bread, section, crust, shaded_crust: shaded(crust), zoom, xs: [] }
  torn.xs = section.columns.map(column => torn.x_of(F64(column.along)))
  torn
}

fn shaded(crust: Pen) -> Pen {
  pen = spare_pen(crust.canvas.width / 2)
  begin_picture(pen, 1.0)
  pen.draw_image(crust.canvas, 0, 0, 1, 1)
  pen.global_composite_operation = :source_atop
  fill_box(pen, 0, 0, 1, 1, 0, "rgb(90 44 10 / 0.5)")
  pen
}

fn TornBread.x_of(self, along: F64) -> F64 {
  ends = (@section.columns.first()?.along else 0) + (@section.columns.last()?.along else 0)
  (along - F64(ends) / 2.0) * @zoom
}

pub fn TornBread.draw(self, pen: Pen, opening: F64) {
  begin_picture(pen, picture_width)
  draw_leaf(pen)
  draw_dhal(pen, Vector { x: 96.0, y: 66.0 })
  crumb = lay_out(@section, @bread, @xs, opening)

  pen.save()
  pen.translate(510.0 + 60.0 * opening, 156.0 - 30.0 * opening)
  pen.rotate(0.08 * opening)
  pen.scale(-0.42, 0.42)
  @draw_half(pen, crumb, -1.0)
  pen.restore()

  pen.save()
  pen.translate(picture_width / 2.0, baseline)
  @draw_half(pen, crumb, 1.0)
  pen.restore()
  @draw_shards(pen, opening)
}

// The more layers a bread has, the more flakes fall as it is torn.
fn TornBread.draw_shards(self, pen: Pen, opening: F64) {
  for shard in 0..3 * (@section.columns.map(column => column.plies.size).max() else 0) {
    center = Vector {
      x: picture_width / 2.0 + (scatter(shard, 1) - 0.5) * (400.0 + 270.0 * opening),
      y: baseline - 30.0 + (36.0 + 18.0 * scatter(shard, 2)) * opening,
    }

    corners = List.filled_by(4, i => {
      corner = Vector.polar(F64(i) * 1.6 + F64(shard), 2.0 + 8.0 * scatter(shard, i + 3))
      center + Vector { x: corner.x, y: corner.y * 0.5 }
    })

    trace_path(pen, corners)
    pen.fill_style = crust_color(@bread.face * (2 + shard % 3) / 4).css()
    pen.fill()
  }
}

// The side is 1 or -1, for the half on either side of the tear.
fn TornBread.draw_half(self, pen: Pen, crumb: Crumb, side: F64) {
  pen.save()
  pen.scale(1, 0.16)
  fill_glow(
    pen,
    Vector {},
    (@xs.last() else 0.0) * 1.2 + 1.0,
    "rgb(8 30 8 / 0.75)",
    "rgb(8 30 8 / 0)",
    from: 0.5,
  )
  pen.restore()
  for level in 0..=4 {
    @draw_crust(
      pen,
      if level % 2 == 0 and level < 4 { @shaded_crust } else { @crust },
      crumb,
      side,
      F64(level) / 4.0,
    )
  }

  @draw_hollow(pen, crumb)
  for flake in crumb.flakes { @draw_flake(pen, flake) }
}

// Lays the crust over the pile in narrow strips, each of which slopes as the pile does under it.
// Lower levels of the same picture make the bread's sides.
fn TornBread.draw_crust(self, pen: Pen, crust: Pen, crumb: Crumb, side: F64, level: F64) {
  strip = 12.0

  // Frying swells the crust's picture a little, which would make it overhang the torn face.
  length = F64(@xs.size)
  snugness = (length + 1.0) / (length + 2.0 * swelling)
  for i in -30..30 {
    x = F64(i) * strip
    (left, right) = (@height_at(crumb, x) * level, @height_at(crumb, x + strip) * level)
    pen.save()
    pen.transform(1, (left - right) / strip, 0, 1, x, -left)
    pen.begin_path()
    pen.rect(-0.6, -picture_height, strip + 1.2, picture_height + 1.0)
    pen.clip()
    pen.translate(-x, 0)
    pen.scale(snugness, 1)
    pen.translate(@x_of(0.0), 0)
    pen.scale(@zoom, @zoom * foreshortening * side)
    pen.translate(0, -F64(@section.tear.across))
    if @section.tear.is_upright { pen.transform(0, 1, 1, 0, 0, 0) }
    stamp(pen, crust)
    pen.restore()
  }
}

fn TornBread.height_at(self, crumb: Crumb, x: F64) -> F64 {
  crumb.crest.get(min(@xs.partition_point(other => other < x), @xs.size - 1)) else 0.0
}

// The shadow between the layers.
fn TornBread.draw_hollow(self, pen: Pen, crumb: Crumb) {
  top = List.filled_by(@xs.size, i => Vector { x: @xs[i], y: -crumb.crest[i] })
  trace_path(pen, top + top.reversed().map(point => Vector { x: point.x, y: -1.0 }))
  pen.fill_style = crust_color(@bread.face).toward(rgb(112, 62, 22), 0.8).css()
  pen.fill()
}

fn TornBread.draw_flake(self, pen: Pen, flake: [Knot]) {
  // Each layer goes back into the bread, and catches a little light there.
  stroke_path(
    pen,
    flake.map(knot => Vector { x: knot.x, y: -knot.y - knot.thickness * 0.5 - 1.0 }),
    5,
    "rgb(226 176 96 / 0.55)",
  )
  for i, knot in flake {
    next = flake.get(i + 1) else knot
    ragged = 0.85 + 0.4 * scatter(i, flake.size)
    ends = [Vector { x: knot.x, y: -knot.y }, Vector { x: next.x + 0.01, y: -next.y }]
    stroke_path(pen, ends, max(1.4, knot.thickness * ragged), @color_at(knot).css())
  }
}

// The outer layers have the griddle's color. Inside, a thick or underdone layer stays gray.
fn TornBread.color_at(self, knot: Knot) -> Color {
  if knot.is_top {
    return crust_color(@bread.face).toward(rgb(255, 240, 200), 0.15)
  }

  if knot.is_bottom { return crust_color(@bread.back) }
  is_raw = shade_of(min(@bread.back, @bread.face)) == :raw
  rgb(255, 244, 212)
    .toward(rgb(222, 212, 192), if is_raw { 1.0 } else { (knot.thickness - 6.0) / 12.0 })
}

// A ruler under the torn face counts its layers, in green where they are what was ordered.
pub fn TornBread.draw_counts(self, pen: Pen, dish: Dish) {
  pen.font = "bold 21px system-ui, sans-serif"
  pen.text_align = :center
  for run in @section.runs() {
    left = picture_width / 2.0 + @x_of(F64(run.from) - 0.5)
    width = F64(run.to - run.from + 1) * @zoom
    fill_box(pen, left + 0.7, 392, width - 1.4, 32, 5, count_color(dish, run.layers))
    pen.fill_style = "#24160f"
    if width >= 13.0 * F64("{run.layers}".size) + 3.0 {
      pen.fill_text("{run.layers}", left + width / 2.0, 416)
    }
  }
}

pub fn count_color(dish: Dish, layers: Int) -> Str {
  if layers < dish.fewest { "#f7b39b" } else if layers > dish.most { "#c3aef0" } else { "#a9e08a" }
}

fn draw_leaf(pen: Pen) {
  green = pen.create_linear_gradient(0, 0, 0, picture_height)
  green.add_color_stop(0, "#4f9a3c")
  green.add_color_stop(1, "#1f5c2a")
  pen.fill_style = green
  pen.fill_rect(0, 0, picture_width, picture_height)
  for vein in 0..90 {
    x = F64(vein) * 10.0
    color = if vein % 3 == 0 { "rgb(210 255 160 / 0.14)" } else { "rgb(0 30 0 / 0.1)" }
    stroke_path(
      pen,
      [Vector { x }, Vector { x: x * 1.25 - 230.0, y: picture_height }],
      1.0 + 2.0 * scatter(vein, 1),
      color,
    )
  }
}

fn draw_dhal(pen: Pen, center: Vector) {
  fill_oval(pen, center + Vector { y: 34.0 }, 66, 26, "rgb(8 30 8 / 0.4)")
  fill_oval(pen, center + Vector { y: 14.0 }, 62, 38, "#9aa3a4")
  fill_oval(pen, center, 68, 33, "#e2e6e3")
  fill_oval(pen, center + Vector { y: 2.0 }, 59, 26, "#dd9a22")
  for bit in 0..16 {
    offset = Vector.polar(F64(bit) * 2.4, 48.0 * scatter(bit, 2).sqrt())
    color = ["#f3c353", "#c2501f", "#f3c353", "#3f6b26"][bit % 4]
    fill_oval(pen, center + Vector { x: offset.x, y: 2.0 + offset.y * 0.4 }, 5, 2.4, color)
  }
}

// The bread from above, colored by its layers and a line where it was torn.
pub fn TornBread.draw_map(self, pen: Pen, dish: Dish) {
  bounds = @bread.parcel.bounds
  size = F64(max(bounds.width(), bounds.height())) + 8.0
  begin_picture(pen, size)
  pen.translate(size / 2.0, size / 2.0)
  if @section.tear.is_upright { pen.transform(0, 1, 1, 0, 0, 0) }
  pen.translate(-bounds.center().x, -bounds.center().y)
  for y in bounds.top..=bounds.bottom {
    for x in bounds.left..=bounds.right {
      point = Point { x, y }
      layers = @bread.parcel.layers_at(point).size
      if layers == 0 or is_on_a_crease(@bread.parcel.creases, point) { continue }
      pen.fill_style = count_color(dish, layers)
      pen.fill_rect(F64(x) - 1.0, F64(y) - 1.0, 2.4, 2.4)
    }
  }

  pen.set_line_dash([3, 3])
  stroke_path(
    pen,
    [-400, 400].map(along => @section.tear.point(along).position()),
    size / 90.0,
    "#24160f",
  )
}
