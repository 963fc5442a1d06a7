// Draws half of a torn bread, with the pen's origin under the middle of its torn face.
import browser
import ./bread { Bread, shade_of }
import ./crumb { Crumb, Knot, lay_out }
import ./paint {
  Color, Pen, begin_picture, fill_box, fill_glow, rgb, scatter, spare_pen, stroke_path, trace_path,
}
import ./parcel_picture { crust_color, stamp }
import ./section { Section, tear_open }
import ./sprites { portrait_of, swelling }
import ./vector { Vector }

// The top of the bread is seen from the side, so it is this much shallower than it is wide.
const foreshortening = 0.42

// The zoom is in the picture's units for each of the counter's, and `xs` has each column's place.
pub type TornBread {
  pub readonly bread: Bread,
  pub readonly section: Section,
  pub readonly zoom: F64,
  xs: List<F64>,
  crumb: Crumb,
  crust: Pen,
  shaded_crust: Pen,
}

pub fn TornBread.new(bread: Bread, pixels: Int) -> TornBread {
  section = tear_open(bread.parcel)
  bounds = bread.parcel.bounds
  zoom = min(590.0 / F64(max(bounds.width(), bounds.height())), 7.2)
  xs = section.columns.map(column => (F64(column.along) - section.middle()) * zoom)
  crust = portrait_of(bread, pixels * 5 / 4)
  TornBread {
    bread,
    section,
    zoom,
    xs,
    crumb: lay_out(section, bread, xs),
    crust,
    shaded_crust: shaded(crust),
  }
}

fn shaded(crust: Pen) -> Pen {
  pen = spare_pen(crust.canvas.width / 2)
  begin_picture(pen, 1.0)
  pen.draw_image(crust.canvas, 0, 0, 1, 1)
  pen.global_composite_operation = :source_atop
  fill_box(pen, 0, 0, 1, 1, 0, "rgb(90 44 10 / 0.5)")
  pen
}

pub fn TornBread.x_of(self, along: F64) -> F64 { (along - @section.middle()) * @zoom }

// The side is 1 or -1, for the half on either side of the tear.
pub fn TornBread.draw_half(self, pen: Pen, side: F64) {
  @draw_shadow(pen)
  for level in 0..=4 {
    crust = if level is 0 | 2 { @shaded_crust } else { @crust }
    @draw_crust(pen, crust, side, F64(level) / 4.0)
  }

  @draw_hollow(pen)
  for flake in @crumb.flakes { @draw_flake(pen, flake) }
}

fn TornBread.draw_shadow(self, pen: Pen) {
  radius = (@xs.last() else 0.0) * 1.2 + 1.0
  pen.save()
  pen.scale(1, 0.16)
  fill_glow(pen, Vector {}, radius, "rgb(8 30 8 / 0.75)", "rgb(8 30 8 / 0)", from: 0.5)
  pen.restore()
}

// Lays the crust over the pile in narrow strips, each of which slopes as the pile does under it.
// Lower levels of the same picture make the bread's sides.
fn TornBread.draw_crust(self, pen: Pen, crust: Pen, side: F64, level: F64) {
  strip = 12.0

  // Frying swells the crust's picture a little, which would make it overhang the torn face.
  length = F64(@xs.size)
  snugness = length / (length + 2.0 * swelling + 2.0)
  for i in -30..30 {
    x = F64(i) * strip
    (left, right) = (@height_at(x) * level, @height_at(x + strip) * level)
    pen.save()
    pen.transform(1, (left - right) / strip, 0, 1, x, -left)
    pen.begin_path()
    pen.rect(-0.6, -400.0, strip + 1.2, 401.0)
    pen.clip()
    pen.translate(-x, 0)
    pen.scale(snugness, 1)
    pen.translate(@x_of(0.0), 0)
    pen.scale(@zoom, @zoom * foreshortening * side)
    pen.translate(0, -F64(@section.tear.across))
    if @section.tear.is_upright { pen.transform(0, 1, 1, 0, 0, 0) }
    stamp(pen, crust)
    pen.restore()
  }
}

fn TornBread.height_at(self, x: F64) -> F64 {
  @crumb.crest.get(min(@xs.partition_point(other => other < x), @xs.size - 1)) else 0.0
}

// The shadow between the layers.
fn TornBread.draw_hollow(self, pen: Pen) {
  top = List.filled_by(@xs.size, i => Vector { x: @xs[i], y: -@crumb.crest[i] })
  trace_path(pen, top + top.reversed().map(point => Vector { x: point.x, y: -1.0 }))
  pen.fill_style = crust_color(@bread.face).toward(rgb(112, 62, 22), 0.8).css()
  pen.fill()
}

fn TornBread.draw_flake(self, pen: Pen, flake: [Knot]) {
  // Each layer has a shadow under it, and catches a little light where it goes back into the bread.
  for (side, width, color) in [
    (-1.0, 5.0, "rgb(226 176 96 / 0.55)"),
    (1.0, 2.0, "rgb(96 52 18 / 0.8)"),
  ] {
    edge = flake.map(knot => Vector { x: knot.x, y: -knot.y + side * (knot.thickness * 0.5 + 0.6) })
    stroke_path(pen, edge, width, color)
  }

  for i, knot in flake {
    next = flake.get(i + 1) else knot
    ragged = 0.7 + 0.3 * scatter(i, flake.size)
    ends = [Vector { x: knot.x, y: -knot.y }, Vector { x: next.x + 0.01, y: -next.y }]
    stroke_path(pen, ends, max(1.4, knot.thickness * ragged), @color_at(knot).css())
  }
}

// The outer layers have the griddle's color. Inside, a thick or underdone layer stays gray.
fn TornBread.color_at(self, knot: Knot) -> Color {
  if knot.is_top {
    return crust_color(@bread.face).toward(rgb(255, 240, 200), 0.15)
  }

  if knot.is_bottom { return crust_color(@bread.back) }
  is_raw = shade_of(min(@bread.back, @bread.face)) == :raw
  rgb(255, 244, 212)
    .toward(rgb(222, 212, 192), if is_raw { 1.0 } else { (knot.thickness - 6.0) / 12.0 })
}
