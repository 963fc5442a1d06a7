// Draws everything that moves, once a frame.
import browser
import math { tau }
import ./bread { Bread, shade_of }
import ./crease { Crease }
import ./hand { Hand }
import ./kitchen { Piece, Place, is_on_griddle }
import ./layout { Layout, tray_radius, bowl_radius, street_height }
import ./paint {
  Pen, begin_picture, fill_box, fill_circle, fill_glow, fill_oval, scatter, stroke_arc,
}
import ./parcel_picture { draw_gauge, stamp, stamp_folded }
import ./patch { holding_strain }
import ./people { draw_person }
import ./pull { wedge_toward }
import ./queue { patience }
import ./scenery { draw_ball }
import ./sheet { Sheet }
import ./sprites { Sprites }
import ./stall { Stall }
import ./status { rested_strain }
import ./vector { Vector }

pub data Scene {
  layout: read Layout,
  stall: read Stall,
  hand: Hand?,
  coming_fold: (Place, Crease)?,
  seconds: F64,
}

pub fn Scene.draw(self, pen: Pen, edit sprites: Sprites) {
  begin_picture(pen, @layout.width)
  @draw_customers(pen)
  for place, held in @stall.kitchen.places {
    piece = held else continue
    if @hand?.gesture == :carrying(place) { continue }
    @draw_piece(pen, sprites.of(place, piece), place, piece)
  }

  if @hand is some(hand) { @draw_hand(pen, edit sprites, hand) }
}

fn Scene.draw_customers(self, pen: Pen) {
  for seat, seated in @stall.queue.seats {
    customer = seated else continue
    pen.save()
    pen.begin_path()
    pen.rect(0, 0, @layout.width, street_height - 8.0)
    pen.clip()
    sway = (@seconds * 1.3 + F64(seat) * 2.0).sin()
    (across, size) = if @layout.is_tall { (0.5, 0.68) } else { (0.2, 1.08) }
    pen.translate((F64(seat) + across) * @layout.seat_width(), street_height - 6.0 + sway * 1.5)
    pen.scale(size, size)
    mood = min(1.0, 3.0 * F64(customer.patience_left) / F64(patience) - 1.0)
    draw_person(pen, customer.who, mood, (@seconds + F64(seat) * 1.3).floor_mod(4.0) < 0.12)
    pen.restore()
  }
}

fn Scene.draw_piece(self, pen: Pen, sprite: Pen, place: Place, piece: Piece) {
  center = @layout.places[place]
  pen.save()
  pen.translate(center.x, center.y)
  match piece.state {
    :fried(bread) => draw_bread(pen, sprite, bread, is_on_griddle(place), @seconds)
    else => match @coming_fold {
      some((folding, crease)) if folding == place => stamp_folded(pen, sprite, crease)
      else => stamp(pen, sprite)
    }
  }

  if piece.state is :flat(sheet) { draw_rest_left(pen, sheet) }
  pen.restore()
}

// A ring round the tray runs down as the sheet relaxes.
fn draw_rest_left(pen: Pen, sheet: Sheet) {
  share = F64(sheet.tension() - rested_strain) / F64(holding_strain - rested_strain)
  if share <= 0.0 { return }
  start = -tau / 4.0
  stroke_arc(
    pen,
    Vector {},
    tray_radius - 1.0,
    5,
    "#f5b942",
    from: start,
    to: start + min(share, 1.0) * tau,
  )
}

fn draw_bread(pen: Pen, sprite: Pen, bread: Bread, is_frying: Bool, seconds: F64) {
  center = bread.parcel.bounds.center()
  pen.save()
  pen.translate(-center.x, -center.y - 10.0)
  pen.shadow_color = if is_frying { "rgb(230 150 40 / 0.55)" } else { "rgb(0 0 0 / 0.5)" }
  pen.shadow_blur = 12
  stamp(pen, sprite)
  pen.restore()
  if not is_frying { return }
  draw_steam(pen, shade_of(bread.underside()) == :burnt, seconds)
  draw_gauge(pen, Vector { y: 88.0 }, bread.underside())
}

fn draw_steam(pen: Pen, is_smoke: Bool, seconds: F64) {
  (gray, thickness) = if is_smoke { (90, 0.7) } else { (255, 0.16) }
  for puff in 0..7 {
    age = (seconds * 0.4 + F64(puff) / 7.0).floor_mod(1.0)
    center = Vector {
      x: (scatter(puff, 1) - 0.5) * 110.0 + (age * 5.0).sin() * 9.0,
      y: 20.0 - age * 120.0,
    }

    opacity = thickness * 4.0 * age * (1.0 - age)
    fill_glow(
      pen,
      center,
      18.0 + 26.0 * age,
      "rgb({gray} {gray} {gray} / {opacity})",
      "rgb({gray} {gray} {gray} / 0)",
    )
  }
}

fn Scene.draw_hand(self, pen: Pen, edit sprites: Sprites, hand: Hand) {
  @mark_destination(pen, hand)
  match hand.gesture {
    :pulling(place, _) => @draw_grip(pen, place, hand.position)
    :carrying(place) => if @stall.kitchen.places[place] is some(piece) {
      draw_carried(pen, sprites.of(place, piece), piece, hand.position)
    }
    :bringing_dough => draw_ball(pen, hand.position, 26)
    :bringing_oil => draw_ladle(pen, hand.position)
    :pressing(_) | :missing_the_dough | :folding(_) | :idle => {}
  }
}

// Lights up the place that would take what is in the hand.
fn Scene.mark_destination(self, pen: Pen, hand: Hand) {
  (center, radius) = match hand.release(@layout, @stall.kitchen) {
    some(:put_dough(place) | :oil(place) | :carry(_, place)) => {
      if @stall.kitchen.conditions.is_out(place) { return }
      (@layout.places[place], if is_on_griddle(place) { 105.0 } else { tray_radius })
    }
    some(:discard(_)) => (@layout.bin, bowl_radius)
    else => return
  }

  stroke_arc(pen, center, radius, 5, "rgb(255 255 255 / 0.85)")
}

// Two fingertips pinch the edge, which drags behind the hand when it is tense.
fn Scene.draw_grip(self, pen: Pen, place: Place, position: Vector) {
  some(:flat(sheet)) = @stall.kitchen.places[place]?.state else return
  toward = position - @layout.places[place]
  radius = sheet.radius(wedge_toward(toward))
  for side in [-7.0, 7.0] {
    tip = @layout.places[place] + Vector.polar(toward.angle() + side / radius, radius + 3.0)
    fill_oval(pen, tip, 13, 7, "#a8693f", angle: toward.angle())
    fill_oval(pen, tip - Vector.polar(toward.angle(), 6), 5, 4, "#e6bfa0", angle: toward.angle())
  }
}

fn draw_carried(pen: Pen, sprite: Pen, piece: Piece, position: Vector) {
  center = if piece.state is :flat(_) { Vector {} } else { piece.parcel().bounds.center() }
  pen.save()
  pen.translate(position.x - center.x, position.y - center.y)
  pen.shadow_color = "rgb(0 0 0 / 0.4)"
  pen.shadow_blur = 14
  pen.shadow_offset_y = 12
  stamp(pen, sprite)
  pen.restore()
}

fn draw_ladle(pen: Pen, position: Vector) {
  pen.save()
  pen.translate(position.x, position.y)
  pen.rotate(0.7)
  fill_box(pen, 20, -5, 90, 10, 5, "#7b4a28")
  fill_circle(pen, Vector {}, 27, "#e9ecea")
  fill_glow(pen, Vector {}, 22, "#f9d65a", "#d3920f", from: 0.3)
  pen.restore()
}
