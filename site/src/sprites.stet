// Shading a sheet is slow, so each place keeps a picture of its piece until that looks different.
import browser
import math { tau }
import ./bread { Bread }
import ./dough_picture { draw_sheet, draw_slack, shading_pixels }
import ./kitchen { Piece, Place, place_count }
import ./paint { Pen, begin_picture, spare_pen }
import ./parcel { Parcel }
import ./parcel_picture { draw_crust, reach, stamp, stamp_folded }
import ./vector { Vector }

const pixels = 680

// How far a bread spreads beyond its dough as it fries.
pub const swelling = 3.5

data Sprite { pen: Pen, look: List<Int> = [] }

pub type Sprites { sprites: List<Sprite>, shading: Pen, scratch: Pen }

pub fn Sprites.new() -> Sprites {
  Sprites {
    sprites: List.filled_by(place_count, _ => Sprite { pen: spare_pen(pixels) }),
    shading: spare_pen(shading_pixels),
    scratch: spare_pen(pixels),
  }
}

pub fn Sprites.of(edit self, place: Place, piece: Piece) -> Pen {
  look = look_of(piece)
  pen = @sprites[place].pen
  if @sprites[place].look == look { return pen }
  @sprites[place].look = look
  clear(pen)
  match piece.state {
    :flat(sheet) => draw_sheet(pen, @shading, sheet, piece.id)
    :folded(sheet, parcel) => @draw_parcel(pen, parcel, sheet.dryness, piece.id)
    :fried(bread) => @draw_bread(pen, bread)
  }

  pen
}

// These numbers change whenever the piece's picture would change enough to notice.
fn look_of(piece: Piece) -> List<Int> {
  match piece.state {
    :flat(sheet) => {
      area = sheet.patches.sum(patch => patch.area)
      [piece.id, 0, area, sheet.tension() / 3, sheet.dryness / 60]
    }
    :folded(sheet, parcel) => {
      creases = parcel.creases.map(crease => crease.offset * 8 + Int(crease.heading))
      [piece.id, 1, sheet.patches.sum(patch => patch.area), sheet.dryness / 300] + creases
    }
    :fried(bread) => [piece.id, 2, bread.top_side(), if bread.is_flipped { 1 } else { 0 }]
  }
}

fn Sprites.draw_parcel(self, pen: Pen, parcel: Parcel, dryness: Int, seed: Int) {
  draw_slack(pen, @shading, parcel.shape, dryness, seed)
  for crease in parcel.creases {
    @move_to_scratch(pen)
    stamp_folded(pen, @scratch, crease)
  }
}

fn Sprites.draw_bread(self, pen: Pen, bread: Bread) {
  @draw_parcel(pen, bread.parcel, 0, 0)
  @move_to_scratch(pen)
  if bread.is_flipped {
    pen.translate(2.0 * bread.parcel.bounds.center().x, 0)
    pen.scale(-1, 1)
  }

  // Heat turns dough opaque and rounds its corners. The flaps still show on the face, but the back
  // is one smooth sheet.
  for side in 0..9 {
    shift = Vector.polar(F64(side) * tau / 8.0, if side < 8 { swelling } else { 0.0 })
    pen.translate(shift.x, shift.y)
    stamp(pen, @scratch)
    pen.translate(-shift.x, -shift.y)
  }

  opacity = if bread.is_flipped { 1.0 } else { min(0.85, 0.3 + F64(bread.face) / 400.0) }
  draw_crust(pen, bread.parcel, bread.top_side(), opacity)
}

// A picture of a bread with its face up, which is this many pixels square.
pub fn portrait_of(bread: Bread, size: Int) -> Pen {
  sprites = Sprites { sprites: [], shading: spare_pen(shading_pixels), scratch: spare_pen(size) }

  pen = spare_pen(size)
  clear(pen)
  sprites.draw_bread(pen, Bread { ..bread, is_flipped: false })
  pen
}

fn Sprites.move_to_scratch(self, pen: Pen) {
  clear(@scratch)
  stamp(@scratch, pen)
  clear(pen)
}

fn clear(sprite: Pen) {
  begin_picture(sprite, 2.0 * reach)
  sprite.translate(reach, reach)
}
