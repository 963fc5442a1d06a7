// The parts of the stall that never move. They have a canvas of their own, which is painted once
// for each kind of morning.
import browser
import math { pi, tau }
import ./kitchen { Conditions, place_count, tray_count }
import ./layout { Layout, Rectangle, tray_radius, bowl_radius, street_height }
import ./paint {
  Pen, begin_picture, fill_box, fill_circle, fill_glow, fill_oval, scatter, stroke_arc, stroke_path,
  trace_path,
}
import ./vector { Vector }

pub fn draw_scenery(pen: Pen, layout: Layout, conditions: Conditions) {
  begin_picture(pen, layout.width)
  draw_street(pen, layout.width)
  if conditions == :heat { draw_heat(pen, layout.width) }
  draw_counter(pen, layout)
  for tray in 0..tray_count { draw_tray(pen, layout.places[tray], tray) }
  draw_griddle(pen, layout.griddle)
  for place in 0..place_count {
    if conditions.is_out(place) { draw_cold_plate(pen, layout.places[place]) }
  }

  draw_dough_tub(pen, layout.dough_tub)
  draw_oil_bowl(pen, layout.oil_bowl)
  draw_bin(pen, layout.bin)
}

// A row of shophouses in the early sun, under the stall's awning.
fn draw_street(pen: Pen, width: F64) {
  walls = ["#f2c98a", "#a9cdbd", "#eeb09a", "#f4e0b0", "#a8c3d4"]
  for house in 0..8 {
    x = F64(house) * 170.0 - 30.0
    fill_box(pen, x, 0, 170, street_height, 0, walls[house % walls.size])
    fill_box(pen, x - 7.0, 0, 14, street_height, 0, "#fbf0d8")
    fill_box(pen, x, 96, 170, 8, 0, "#fbf0d8")
    fill_box(pen, x + 28.0, 116, 114, 160, 44, "rgb(90 60 50 / 0.3)")
    for shutter in 0..3 {
      fill_box(pen, x + 30.0 + F64(shutter) * 40.0, 36, 30, 52, 5, "rgb(40 90 85 / 0.4)")
    }
  }

  fill_box(pen, 0, 0, width, street_height, 0, "rgb(255 232 190 / 0.45)")
  for stripe in 0..33 {
    color = if stripe % 2 == 0 { "#c23b2b" } else { "#fff4dc" }
    fill_circle(pen, Vector { x: F64(stripe) * 40.0, y: 2.0 }, 20, "rgb(60 30 10 / 0.15)")
    fill_circle(pen, Vector { x: F64(stripe) * 40.0, y: -3.0 }, 20, color)
  }
}

// The street bakes orange in the glare, and the air shimmers as it rises.
fn draw_heat(pen: Pen, width: F64) {
  fill_box(pen, 0, 0, width, street_height, 0, "rgb(255 110 10 / 0.5)")
  sun = Vector { x: width / 2.0 + 14.0, y: 30.0 }
  fill_glow(pen, sun, 260, "rgb(255 236 130 / 0.8)", "rgb(255 200 60 / 0)")
  fill_glow(pen, sun, 44, "#fffdf0", "rgb(255 245 180 / 0)", from: 0.7)
  for wisp in 0..29 {
    foot = Vector { x: F64(wisp) * 45.0 + 8.0, y: street_height - 10.0 - 60.0 * scatter(wisp, 7) }
    points =
      List.filled_by(20, i => foot + Vector { x: 5.0 * (F64(i) * 0.7).sin(), y: F64(i) * -5.0 })
    stroke_path(pen, points, 3, "rgb(255 245 200 / 0.5)")
  }
}

fn draw_counter(pen: Pen, layout: Layout) {
  steel = pen.create_linear_gradient(0, street_height, layout.width, layout.height)
  for i, color in ["#9aa3a4", "#c9cdc8", "#a3abab", "#bfc4c0", "#858e91"] {
    steel.add_color_stop(F64(i) / 4.0, color)
  }

  pen.fill_style = steel
  pen.fill_rect(0, street_height, layout.width, layout.height)
  for line in 0..900 {
    y = street_height + scatter(line, 1) * (layout.height - street_height)
    color = if line % 2 == 0 { "rgb(255 255 255 / 0.09)" } else { "rgb(30 40 45 / 0.05)" }
    fill_box(pen, scatter(line, 2) * layout.width - 150.0, y, 300, 1, 0, color)
  }

  fill_box(pen, 0, street_height, layout.width, 12, 0, "rgb(30 20 10 / 0.2)")
  fill_box(pen, 0, street_height - 8.0, layout.width, 15, 0, "#7b4a28")
  fill_box(pen, 0, street_height - 8.0, layout.width, 4, 0, "#a56c3c")
}

fn draw_shadow(pen: Pen, center: Vector, radius: F64) {
  below = center + Vector { x: 2.0, y: 6.0 }
  fill_glow(pen, below, radius + 10.0, "rgb(10 20 25 / 0.45)", "rgb(10 20 25 / 0)", from: 0.84)
}

// Each tray is an enamel tray with a flower on it, which shows through as the dough gets thin.
fn draw_tray(pen: Pen, center: Vector, tray: Int) {
  (light, dark) = [("#1b6a6a", "#0f484d"), ("#27558c", "#173760")][[0, 1, 1, 0][tray]]
  draw_shadow(pen, center, tray_radius)
  fill_glow(pen, center, tray_radius, light, dark)
  stroke_arc(pen, center, tray_radius - 1.0, 4, "#0b2630")
  stroke_arc(pen, center, 122, 1, "rgb(255 230 160 / 0.35)")
  for leaf in 0..10 {
    angle = F64(leaf) * tau / 10.0
    fill_oval(
      pen,
      center + Vector.polar(angle, 92),
      17,
      6,
      "rgb(130 200 130 / 0.4)",
      angle: angle + 0.9,
    )
    fill_circle(pen, center + Vector.polar(angle + 0.31, 104), 3.5, "rgb(255 214 110 / 0.6)")
  }

  for petal in 0..5 {
    angle = F64(petal) * tau / 5.0 + F64(tray)
    fill_oval(pen, center + Vector.polar(angle, 33), 31, 23, "rgb(110 190 215 / 0.6)", angle: angle)
    stroke_path(pen, [center, center + Vector.polar(angle, 44)], 2, "rgb(8 36 60 / 0.6)")
  }

  fill_glow(pen, center, 24, "#08243c", "rgb(8 36 60 / 0)")
  fill_circle(pen, center, 5, "#ffd66e")
}

fn draw_griddle(pen: Pen, box: Rectangle) {
  fill_box(
    pen,
    box.x - 2.0,
    box.y + 3.0,
    box.width + 8.0,
    box.height + 7.0,
    30,
    "rgb(10 20 25 / 0.3)",
  )
  fill_box(pen, box.x, box.y, box.width, box.height, 26, "#4a4644")
  fill_box(pen, box.x + 8.0, box.y + 8.0, box.width - 16.0, box.height - 16.0, 19, "#1d1a19")
  pen.save()
  pen.clip()
  for stain in 0..70 {
    center = Vector {
      x: box.x + scatter(stain, 3) * box.width,
      y: box.y + scatter(stain, 4) * box.height,
    }

    fill_glow(
      pen,
      center,
      30.0 + 60.0 * scatter(stain, 5),
      "rgb(130 84 40 / 0.09)",
      "rgb(130 84 40 / 0)",
    )
    start = scatter(stain, 6) * tau
    stroke_arc(pen, center, 70, 1, "rgb(255 240 220 / 0.04)", from: start, to: start + 1.0)
  }

  pen.restore()
}

// A place that is out is cold and gray, and has a flame that is struck through.
fn draw_cold_plate(pen: Pen, center: Vector) {
  fill_box(pen, center.x - 128.0, center.y - 104.0, 256, 218, 16, "#66737c")
  for (size, color) in [(1.0, "#3b464e"), (0.45, "#66737c")] {
    base = center + Vector { y: 44.0 - 28.0 * size }
    fill_circle(pen, base, 28.0 * size, color)
    trace_path(
      pen,
      [(-25.0, -13.0), (0.0, -62.0), (25.0, -13.0)].map(((x, y)) => base + Vector { x, y } * size),
    )
    pen.fill()
  }

  stroke_arc(pen, center, 66, 9, "#e8563f")
  stroke_path(
    pen,
    [center + Vector.polar(pi * 1.25, 66), center + Vector.polar(pi * 0.25, 66)],
    9,
    "#e8563f",
  )
}

fn draw_bowl(pen: Pen, center: Vector, inside: Str, rim: Str) {
  draw_shadow(pen, center, bowl_radius)
  fill_circle(pen, center, bowl_radius, rim)
  fill_circle(pen, center, bowl_radius - 6.0, inside)
  fill_glow(pen, center, bowl_radius - 6.0, "rgb(0 0 0 / 0)", "rgb(0 0 0 / 0.25)", from: 0.7)
}

fn draw_dough_tub(pen: Pen, center: Vector) {
  draw_bowl(pen, center, "#a5352b", "#d9503f")
  for ball in 0..6 {
    draw_ball(pen, center + Vector.polar(F64(ball) * tau / 6.0, 37), 19)
  }

  draw_ball(pen, center, 20)
}

pub fn draw_ball(pen: Pen, center: Vector, radius: F64) {
  fill_circle(pen, center + Vector { x: 1.0, y: 3.0 }, radius, "rgb(40 10 0 / 0.3)")
  fill_glow(pen, center, radius, "#fdf3d8", "#e3cb98", from: 0.5)
  shine = center - Vector { x: 0.3, y: 0.4 } * radius
  fill_oval(pen, shine, radius * 0.3, radius * 0.15, "rgb(255 255 255 / 0.8)", angle: -0.6)
}

fn draw_oil_bowl(pen: Pen, center: Vector) {
  draw_bowl(pen, center, "#f3eee0", "#2f5d9b")
  fill_glow(pen, center, 48, "#f9d65a", "#d3920f", from: 0.3)
  stroke_arc(pen, center, 38, 4, "rgb(255 255 255 / 0.65)", from: pi * 1.1, to: pi * 1.4)
  stroke_arc(pen, center, 38, 2, "rgb(255 255 255 / 0.35)", from: pi * 0.1, to: pi * 0.3)
}

fn draw_bin(pen: Pen, center: Vector) {
  draw_bowl(pen, center, "#2c3335", "#657073")
  fill_glow(pen, center, 44, "#0c0f10", "#1d2325")
}
