// Draws everything that moves, once a frame.
import browser
import ./layout { Layout }
import ./paint { Pen, begin_picture }
import ./sprites { Sprites, stamp }
import ./stall { Stall }

pub fn draw_scene(pen: Pen, edit sprites: Sprites, layout: Layout, stall: Stall) {
  begin_picture(pen, layout.width)
  for place, held in stall.kitchen.places {
    piece = held else continue
    pen.save()
    pen.translate(layout.places[place].x, layout.places[place].y)
    stamp(pen, sprites.of(place, piece))
    pen.restore()
  }
}
