// Draws folds and frying. A fold is drawn as it is made: by cutting the picture along the crease,
// and laying one part over the other, so the dough looks whiter just where it has more layers.
import browser
import ./bread { Browning, Shade }
import ./crease { Crease }
import ./paint { Color, Pen, fill_box, fill_glow, fill_oval, rgb, scatter, stroke_arc }
import ./parcel { Parcel }
import ./ticks
import ./vector { Vector }

// A sprite is a square that reaches this far each way from the middle of the flat sheet.
pub const reach = 190.0

// Draws a sprite round the pen's origin.
pub fn stamp(pen: Pen, sprite: Pen) {
  pen.draw_image(sprite.canvas, -reach, -reach, 2.0 * reach, 2.0 * reach)
}

pub fn stamp_folded(pen: Pen, sprite: Pen, crease: Crease) {
  heading = Vector { x: F64(crease.heading.dx), y: F64(crease.heading.dy) }
  distance = F64(crease.offset) / heading.length()
  for is_flap in [false, true] {
    pen.save()
    pen.rotate(heading.angle())
    pen.translate(distance, 0)
    pen.begin_path()
    pen.rect(0, -2.0 * reach, 4.0 * reach, 4.0 * reach)
    pen.clip()
    if is_flap {
      pen.scale(-1, 1)
      pen.shadow_color = "rgb(120 80 30 / 0.3)"
      pen.shadow_blur = 5
    }

    pen.translate(-distance, 0)
    pen.rotate(-heading.angle())
    stamp(pen, sprite)
    pen.restore()
  }
}

// The color of dough that has had this long on the griddle.
pub fn crust_color(browning: Browning) -> Color {
  seconds = F64(browning) / F64(ticks.per_second)
  rgb(248, 234, 200)
    .toward(rgb(243, 214, 146), seconds / 6.0)
    .toward(rgb(228, 168, 70), (seconds - 6.0) / 6.0)
    .toward(rgb(170, 98, 36), (seconds - 12.0) / 7.0)
    .toward(rgb(40, 28, 22), (seconds - 19.0) / 5.0)
}

// Colors the dough that is already on the pen's canvas.
pub fn draw_crust(pen: Pen, parcel: Parcel, browning: Browning, opacity: F64) {
  pen.save()
  pen.global_composite_operation = :source_atop
  fill_box(
    pen,
    -reach,
    -reach,
    2.0 * reach,
    2.0 * reach,
    0,
    crust_color(browning * 5 / 6).css(opacity: opacity),
  )
  for i, bite in parcel.bites {
    center = bite.at.position() + Vector { x: scatter(i, 3), y: scatter(i, 4) } * 4.0
    if scatter(i, 1) < 0.16 { draw_blister(pen, center, browning, i) }
  }

  for i, bite in parcel.bites {
    if scatter(i, 6) < 0.3 { draw_crinkle(pen, bite.at.position(), browning, i) }
  }

  pen.restore()
}

// The blisters touch the iron, so they are some seconds ahead of the rest.
fn draw_blister(pen: Pen, center: Vector, browning: Browning, seed: Int) {
  lead = min(400, (F64(browning) * (0.1 + 0.7 * scatter(seed, 2))).to_int_clamped())
  color = crust_color(min(browning + lead, bread.blackest))
  size = 2.0 + 6.0 * scatter(seed, 5).powi(2)
  fill_glow(pen, center, size * 2.0, color.css(opacity: 0.5), color.css(opacity: 0.0))
  for fleck in 0..4 {
    offset = Vector.polar(F64(seed + fleck * 2), size * 0.6 * scatter(seed, fleck + 7))
    fill_oval(
      pen,
      center + offset,
      size * 0.6,
      size * 0.35,
      color.css(opacity: 0.45),
      angle: F64(seed * fleck),
    )
  }
}

// A small ridge, with the light on one side and its shadow on the other.
fn draw_crinkle(pen: Pen, center: Vector, browning: Browning, seed: Int) {
  strength = min(1.0, F64(browning) / 300.0)
  (from, radius) = (3.6 + scatter(seed, 7) * 1.4, 3.0 + 8.0 * scatter(seed, 8))
  for (drop, color) in [
    (0.6, "rgb(110 56 10 / {0.22 * strength})"),
    (0.0, "rgb(255 246 214 / {0.4 * strength})"),
  ] {
    stroke_arc(pen, center + Vector { y: drop }, radius, 0.6, color, from: from, to: from + 0.9)
  }
}

// A bar of the five shades, with a needle for the side that is down.
pub fn draw_gauge(pen: Pen, center: Vector, browning: Browning) {
  width = 170.0
  (left, scale) = (center.x - width / 2.0, width / F64(bread.blackest))
  fill_box(pen, left - 2.0, center.y - 6.0, width + 4.0, 12, 6, "#8b8580")
  for shade in Shade.all {
    from = shade.from * ticks.per_second
    color = crust_color(if shade == :raw { 0 } else { from + 150 })
    fill_box(
      pen,
      left + F64(from) * scale,
      center.y - 4.0,
      width - F64(from) * scale,
      8,
      4,
      color.css(),
    )
  }

  needle = left + F64(browning) * scale
  fill_box(pen, needle - 3.5, center.y - 10.5, 7, 21, 3, "#1d1a19")
  fill_box(pen, needle - 2.0, center.y - 9.0, 4, 18, 2, "white")
}
