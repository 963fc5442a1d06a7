// Draws the regulars, from the shoulders up.
import browser
import math { pi }
import ./paint { Pen, fill_box, fill_circle, fill_oval, stroke_arc, stroke_path }
import ./queue { Regular }
import ./vector { Vector }

type Headwear = hair | long_hair | bun | bald | tudung | songkok

data Look {
  skin: Text,
  shirt: Text,
  headwear: Headwear,
  top: Text = "#241a17",
  has_glasses: Bool = false,
  has_mustache: Bool = false,
}

fn look_of(who: Regular) -> Look {
  match who {
    :aminah => Look {
      skin: "#c98f62",
      shirt: "#6d3f8c",
      headwear: :tudung,
      top: "#b98ad1",
      has_glasses: true,
    }
    :lim => Look {
      skin: "#ecc096",
      shirt: "#fbfaf4",
      headwear: :bald,
      top: "#cfcfcf",
      has_glasses: true,
    }
    :kumar => Look { skin: "#94603c", shirt: "#2f6fb5", headwear: :hair }
    :siti => Look { skin: "#d6a072", shirt: "#1f7a6d", headwear: :tudung, top: "#ef8577" }
    :raju => Look { skin: "#865433", shirt: "#d9a021", headwear: :bald, has_mustache: true }
    :mei => Look { skin: "#f2cba4", shirt: "#d94f70", headwear: :long_hair }
    :hafiz => Look { skin: "#c58a5a", shirt: "#2f9147", headwear: :hair, top: "#3b2618" }
    :devi => Look { skin: "#9c6640", shirt: "#c23b2b", headwear: :bun }
    :wong => Look {
      skin: "#eec49c",
      shirt: "#3d8fa6",
      headwear: :bun,
      top: "#b9b9bd",
      has_glasses: true,
    }
    :zul => Look { skin: "#b97d50", shirt: "#4a6a9c", headwear: :songkok, has_mustache: true }
  }
}

fn at(x: F64, y: F64) -> Vector { Vector { x, y } }

// The pen's origin is where the customer meets the counter. The mood runs from -1 to 1.
pub fn draw_person(pen: Pen, who: Regular, mood: F64, is_blinking: Bool) {
  look = look_of(who)
  fill_box(pen, -46, -44, 92, 90, 30, look.shirt)
  fill_box(pen, -10, -60, 20, 26, 9, look.skin)
  pen.save()
  pen.translate(0, -82)
  draw_behind_head(pen, look)
  fill_oval(pen, at(0, 0), 29, 32, look.skin)
  draw_over_head(pen, look)
  draw_face(pen, look, mood, is_blinking)
  pen.restore()
}

fn draw_behind_head(pen: Pen, look: Look) {
  match look.headwear {
    :tudung => {
      fill_oval(pen, at(0, 0), 37, 41, look.top)
      fill_oval(pen, at(0, 40), 39, 24, look.top)
      return
    }
    :long_hair => fill_box(pen, -36, -37, 72, 84, 30, look.top)
    :bun => fill_circle(pen, at(0, -39), 15, look.top)
    :bald => fill_oval(pen, at(0, -8), 33, 15, look.top)
    :hair | :songkok => {}
  }

  for side in [-1.0, 1.0] { fill_circle(pen, at(29.0 * side, 3), 6, look.skin) }
}

fn draw_over_head(pen: Pen, look: Look) {
  match look.headwear {
    :tudung => stroke_arc(pen, at(0, 4), 33, 11, look.top, from: pi * 1.1, to: pi * 1.9)
    :songkok => fill_box(pen, -29, -44, 58, 26, 6, look.top)
    :hair | :long_hair | :bun => {
      fill_oval(pen, at(-9, -24), 24, 12, look.top, angle: -0.4)
      fill_oval(pen, at(15, -23), 18, 10, look.top, angle: 0.7)
    }
    :bald => {}
  }
}

fn draw_face(pen: Pen, look: Look, mood: F64, is_blinking: Bool) {
  ink = "#2a1a12"
  for side in [-1.0, 1.0] {
    fill_oval(pen, at(11.0 * side, 0), 2.8, if is_blinking { 0.7 } else { 3.4 }, ink)
    fill_circle(pen, at(18.0 * side, 11), 5, "rgb(230 90 70 / 0.22)")
    stroke_path(pen, [at(6.0 * side, -8.5 - 2.5 * mood), at(16.0 * side, -10)], 1.8, ink)
    if look.has_glasses { stroke_arc(pen, at(11.0 * side, 0), 9, 1.5, ink) }
    if look.has_mustache {
      fill_oval(pen, at(6.0 * side, 12), 8, 3, ink, angle: 0.25 * side)
    }
  }

  mouth = List.filled_by(7, i => {
    across = F64(i - 3) / 3.0
    at(9.0 * across, 20.0 + 5.0 * mood * (0.5 - across * across))
  })

  stroke_path(pen, mouth, 2.2, "#6b2418")
}
