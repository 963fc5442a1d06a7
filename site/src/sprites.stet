// Shading a sheet is slow, so each place keeps a picture of its piece until that looks different.
import browser
import ./dough_picture { draw_sheet, shading_pixels }
import ./kitchen { Piece, Place, place_count }
import ./paint { Pen, begin_picture, spare_pen }

// A sprite is a square that reaches this far each way from the middle of the flat sheet.
const reach = 190.0
const pixels = 680

data Sprite { pen: Pen, look: List<Int> = [] }

pub type Sprites { sprites: List<Sprite>, shading: Pen }

pub fn Sprites.new() -> Sprites {
  Sprites {
    sprites: List.filled_by(place_count, _ => Sprite { pen: spare_pen(pixels) }),
    shading: spare_pen(shading_pixels),
  }
}

pub fn Sprites.of(edit self, place: Place, piece: Piece) -> Pen {
  look = look_of(piece)
  pen = @sprites[place].pen
  if @sprites[place].look != look {
    @sprites[place].look = look
    clear(pen)
    if piece.stage is :flat(sheet) { draw_sheet(pen, @shading, sheet, piece.id) }
  }

  pen
}

// These numbers change whenever the piece's picture would change enough to notice.
fn look_of(piece: Piece) -> List<Int> {
  :flat(sheet) = piece.stage else return [piece.id]
  [piece.id, sheet.patches.sum(patch => patch.area), sheet.tension() / 3, sheet.dryness / 60]
}

fn clear(sprite: Pen) {
  begin_picture(sprite, 2.0 * reach)
  sprite.translate(reach, reach)
}

// Draws a sprite round the pen's origin.
pub fn stamp(pen: Pen, sprite: Pen) {
  pen.draw_image(sprite.canvas, -reach, -reach, 2.0 * reach, 2.0 * reach)
}
