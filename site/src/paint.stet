// Small things that all of the pictures use.
import browser
import math { tau }
import ./vector { Vector }

pub type Pen = CanvasRenderingContext2D

fn pen_of(canvas: HTMLCanvasElement) -> Pen {
  canvas.get_context("2d") else panic("a canvas has a 2D context")
}

// These two are the only ways to draw on the page. A browser that resets its graphics wipes every
// canvas, spare ones too, so then `paint` starts again from nothing.
pub fn keep_painted(canvas: HTMLCanvasElement, paint: fn(Pen)) {
  loop { await paint_until_reset(canvas, paint) }
}

// This returns once the canvas has been wiped and given back, so the caller has to paint it again.
pub fn paint_until_reset(canvas: HTMLCanvasElement, paint: fn(Pen)) {
  await race(
    () => {
      await paint(pen_of(canvas))
      await until false
    },
    () => _ = await canvas.next_contextrestored(),
  )
}

// A canvas that isn't on the page, to prepare a picture in.
pub fn spare_pen(pixels: Int) -> Pen {
  canvas = document.create_element("canvas")
  canvas.width = pixels
  canvas.height = pixels
  pen_of(canvas)
}

// Wipes a canvas, and makes it this many units wide from then on.
pub fn begin_picture(pen: Pen, width: F64) {
  pen.reset()
  scale = F64(pen.canvas.width) / width
  pen.scale(scale, scale)
  pen.line_cap = :round
  pen.line_join = :round
}

pub data Color { red: F64, green: F64, blue: F64 }
pub Color is vector

pub fn rgb(red: F64, green: F64, blue: F64) -> Color { Color { red, green, blue } }

pub fn Color.toward(self, other: Color, share: F64) -> Color {
  self + (other - self) * share.clamp(0.0, 1.0)
}

pub fn Color.css(self, opacity: F64 = 1.0) -> Text {
  "rgb({@red.round()} {@green.round()} {@blue.round()} / {opacity.to_fixed(3)})"
}

pub fn fill_oval(pen: Pen, center: Vector, wide: F64, high: F64, color: Str, angle: F64 = 0.0) {
  pen.fill_style = color
  pen.begin_path()
  pen.ellipse(center.x, center.y, wide, high, angle, 0, tau)
  pen.fill()
}

pub fn fill_circle(pen: Pen, center: Vector, radius: F64, color: Str) {
  fill_oval(pen, center, radius, radius, color)
}

// A disc whose color runs from its middle to its edge.
pub fn fill_glow(pen: Pen, center: Vector, radius: F64, inner: Str, outer: Str, from: F64 = 0.0) {
  glow = pen.create_radial_gradient(center.x, center.y, 0, center.x, center.y, radius)
  glow.add_color_stop(from, inner)
  glow.add_color_stop(1, outer)
  pen.fill_style = glow
  pen.begin_path()
  pen.arc(center.x, center.y, radius, 0, tau)
  pen.fill()
}

pub fn fill_box(pen: Pen, x: F64, y: F64, width: F64, height: F64, corner: F64, color: Str) {
  pen.fill_style = color
  pen.begin_path()
  pen.round_rect(x, y, width, height, corner)
  pen.fill()
}

pub fn stroke_arc(
  pen: Pen,
  center: Vector,
  radius: F64,
  width: F64,
  color: Str,
  from: F64 = 0.0,
  to: F64 = tau,
) {
  pen.stroke_style = color
  pen.line_width = width
  pen.begin_path()
  pen.arc(center.x, center.y, radius, from, to)
  pen.stroke()
}

pub fn trace_path(pen: Pen, points: [Vector]) {
  pen.begin_path()
  for point in points { pen.line_to(point.x, point.y) }
}

pub fn stroke_path(pen: Pen, points: [Vector], width: F64, color: Str) {
  pen.stroke_style = color
  pen.line_width = width
  trace_path(pen, points)
  pen.stroke()
}

// A number from 0 to 1 that looks random, but is the same each time for the same two numbers.
pub fn scatter(first: Int, second: Int) -> F64 {
  ((F64(first) * 12.9898 + F64(second) * 78.233).sin() * 43758.5453).floor_mod(1.0)
}
