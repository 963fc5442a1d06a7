// Draws a flat sheet round the pen's origin. How much shows through comes from its thickness there,
// and its blush from its strain there.
import browser
import math { tau }
import ./paint { Color, Pen, fill_glow, fill_oval, rgb, scatter, stroke_path, trace_path }
import ./pull { effort_of }
import ./shape { Shape }
import ./sheet { Sheet, driest, patch_count, wedges }
import ./vector { Vector }

// The shading is worked out on a small square of pixels, which the canvas smooths as it enlarges
// it.
pub const shading_pixels = 56

const fresh_color = rgb(252, 238, 202)
const dry_color = rgb(214, 206, 192)
const tense_color = rgb(255, 192, 104)
const tearing_color = rgb(232, 58, 44)

pub fn draw_sheet(pen: Pen, shading: Pen, sheet: Sheet, seed: Int) {
  efforts = sheet.patches.map(patch => effort_of(patch, sheet))
  draw_flat(pen, shading, Shape(sheet), efforts, F64(sheet.dryness) / F64(driest), seed)
}

// The sheet of a parcel, whose strain no longer matters.
pub fn draw_slack(pen: Pen, shading: Pen, shape: Shape, dryness: Int, seed: Int) {
  draw_flat(pen, shading, shape, List.filled(patch_count, 0.0), F64(dryness) / F64(driest), seed)
}

fn draw_flat(pen: Pen, shading: Pen, shape: Shape, efforts: [F64], dryness: F64, seed: Int) {
  draw_dough(pen, shading, shape, efforts, fresh_color.toward(dry_color, dryness))
  pen.save()
  pen.global_composite_operation = :source_atop
  draw_stretch_marks(pen, shape, efforts, seed)
  draw_shine(pen, shape, 1.0 - dryness * 1.5, seed)
  draw_cracks(pen, shape, dryness * 2.0 - 1.0, seed)
  pen.restore()
}

fn draw_dough(pen: Pen, shading: Pen, shape: Shape, efforts: [F64], color: Color) {
  outline = List.filled_by(wedges * 2, i => on_sheet(shape, F64(i) * tau / F64(wedges * 2), 1.0))
  reach = (outline.map(point => point.length()).max() else 0.0) + 4.0
  shade(shading, shape, efforts, color, reach)
  pen.save()
  trace_path(pen, outline)
  pen.close_path()
  pen.clip()
  pen.draw_image(shading.canvas, -reach, -reach, 2.0 * reach, 2.0 * reach)
  for (width, opacity) in [(12.0, 0.2), (5.0, 0.55)] {
    pen.line_width = width
    pen.stroke_style = color.css(opacity: opacity)
    pen.stroke()
  }

  draw_holes(pen, shape, color)
  pen.restore()
}

fn shade(shading: Pen, shape: Shape, efforts: [F64], color: Color, reach: F64) {
  var bytes = List<u8>()
  step = 2.0 * reach / F64(shading_pixels)
  for row in 0..shading_pixels {
    for column in 0..shading_pixels {
      position = Vector {
        x: (F64(column) + 0.5) * step - reach,
        y: (F64(row) + 0.5) * step - reach,
      }

      effort = shape.sample(efforts, position)
      tint = color.toward(tense_color, effort * 2.4).toward(tearing_color, effort * 2.2 - 1.1)

      // Strain clouds dough a little, which keeps the warning plain on a sheet that is nearly
      // clear.
      clearness = (-shape.sample(shape.microns, position) / 560.0).exp() * (1.0 - 0.7 * effort)
      for level in [tint.red, tint.green, tint.blue, 255.0 * (1.0 - clearness)] {
        bytes.push(u8(level.to_int_clamped(0, 255)))
      }
    }
  }

  shading.put_image_data(ImageData(Uint8ClampedArray(bytes), shading_pixels), 0, 0)
}

// A torn patch keeps its dough, which rolls back into a lip round the hole.
fn draw_holes(pen: Pen, shape: Shape, color: Color) {
  for (lip, operation) in [(2.2, GlobalCompositeOperation.source_over), (0.0, :destination_out)] {
    pen.global_composite_operation = operation
    for hole in shape.holes {
      (long, wide) = (hole.half_length + lip, hole.half_width + lip)
      fill_oval(pen, hole.center, long, wide, color.css(), angle: hole.center.angle())
    }
  }
}

// A point that is some share of the way out to the edge, and so moves with the dough.
fn on_sheet(shape: Shape, angle: F64, share: F64) -> Vector {
  Vector.polar(angle, shape.edge(angle) * share)
}

fn draw_stretch_marks(pen: Pen, shape: Shape, efforts: [F64], seed: Int) {
  for mark in 0..44 {
    angle = (F64(mark) + scatter(seed, mark)) * tau / 44.0
    start = 0.2 + 0.4 * scatter(mark, seed)
    points = List.filled_by(5, i => {
      on_sheet(shape, angle, start + F64(i) * 0.09) + Vector.polar(F64(i + mark) * 1.3, 0.7)
    })

    opacity = 0.07 + min(0.6, shape.sample(efforts, points[2]) * 1.1)
    stroke_path(pen, points, 0.6 + scatter(mark, 1), "rgb(255 252 240 / {opacity})")
  }
}

fn draw_shine(pen: Pen, shape: Shape, strength: F64, seed: Int) {
  if strength <= 0.0 { return }
  for (angle, share) in [(3.9, 0.5), (0.9, 0.6)] {
    radius = shape.edge(angle) * 0.45
    fill_glow(
      pen,
      on_sheet(shape, angle, share),
      radius,
      "rgb(255 255 245 / {0.4 * strength})",
      "rgb(255 255 245 / 0)",
    )
  }

  glint = List.filled_by(8, i => on_sheet(shape, 3.55 + F64(i) * 0.1, 0.8))
  stroke_path(pen, glint, 3, "rgb(255 255 255 / {0.9 * strength})")
  for drop in 0..14 {
    center = on_sheet(shape, scatter(seed, drop + 50) * tau, 0.15 + 0.75 * scatter(drop, seed + 1))
    fill_oval(pen, center, 3, 2, "rgb(236 184 60 / {0.4 * strength})", angle: F64(drop))
  }
}

fn draw_cracks(pen: Pen, shape: Shape, strength: F64, seed: Int) {
  if strength <= 0.0 { return }
  for crack in 0..30 {
    start = on_sheet(shape, scatter(seed, crack + 90) * tau, 0.25 + 0.7 * scatter(crack, seed + 2))
    bend = start + Vector.polar(scatter(crack, 7) * tau, 6)
    end = bend + Vector.polar(scatter(crack, 7) * tau + 0.8, 7)
    stroke_path(pen, [start, bend, end], 0.9, "rgb(110 84 56 / {0.7 * strength})")
  }
}
