// Lays out the torn face of a bread for drawing, in the picture's units, with y pointing up from
// the leaf that it lies on. Each ply of the section becomes a stretch of one flake.
import ./bread { Bread }
import ./paint { scatter }
import ./parcel { most_folds }
import ./section { Section }
import ./sheet { driest }

// A point on the middle of a flake, and the flake's thickness there.
pub data Knot { x: F64, y: F64, thickness: F64, is_top: Bool, is_bottom: Bool }

// The crest is the height of the whole pile at each column of the section.
pub data Crumb { flakes: List<List<Knot>>, crest: List<F64> }

const tallest = 118.0

// `xs` has the place of each column.
pub fn lay_out(section: Section, bread: Bread, xs: [F64]) -> Crumb {
  puff = puff_of(bread)

  // The layers of a tall pile lie flatter, or they would hide each other where they pinch.
  most_layers = section.columns.map(column => column.plies.size).max() else 0
  sway = puff * 8.0 / F64(max(8, most_layers))
  var crumb = Crumb { flakes: [], crest: List.filled(xs.size, 0.0) }
  for leaf in 0..1 << most_folds { crumb.add_leaf(section, xs, leaf, puff, sway) }
  crumb.round_off(xs)
  crumb
}

// How far the layers part. It takes heat to make the steam, and oil to keep them from sticking.
fn puff_of(bread: Bread) -> F64 {
  heat = min(1.0, F64(min(bread.back, bread.face)) / 250.0)
  oil = 1.0 - (F64(bread.dryness) / F64(driest)).powi(2)
  1.0 + 11.5 * heat * oil * min(1.0, 700.0 / F64(max(1, bread.parcel.layer_microns())))
}

fn Crumb.add_leaf(edit self, section: Section, xs: [F64], leaf: Int, puff: F64, sway: F64) {
  plies = section.columns.map(column => column.plies.first_where(ply => ply.leaf == leaf))
  thicknesses = plies.map(ply => F64(ply?.microns else 0) / 85.0)

  // A layer needs room for itself and for the pocket of air under it. That room is spread out a
  // little, so that the layers above drape over a layer's end.
  rooms = blurred(List.filled_by(xs.size, i => {
    is_on_another = plies[i] is not none and section.columns[i].plies.first()?.leaf != leaf
    thicknesses[i] + if is_on_another { puff } else { 0.0 }
  }))

  var flake = List<Knot>()
  for i, column in section.columns {
    @crest[i] += rooms[i]
    if plies[i] is not none {
      (is_top, is_bottom) = (column.plies.last()?.leaf == leaf, column.plies.first()?.leaf == leaf)
      ripple = sway * waviness(leaf, xs[i]) * if is_top or is_bottom { 0.25 } else { 0.62 }
      y = @crest[i] - min(thicknesses[i], rooms[i]) / 2.0 + ripple
      flake.push(Knot { x: xs[i], y, thickness: thicknesses[i], is_top, is_bottom })
    }

    if not flake.is_empty() and (plies[i] is none or i == xs.size - 1) {
      @flakes.push(replace(edit flake, []))
    }
  }
}

// No two layers rise and fall in the same places, so pockets swell and pinch between them.
fn waviness(leaf: Int, x: F64) -> F64 {
  slow = (x / (15.0 + 14.0 * scatter(leaf, 1)) + 6.0 * scatter(leaf, 2)).sin()
  quick = (x / (5.0 + 5.0 * scatter(leaf, 3)) + 6.0 * scatter(leaf, 4)).sin()
  0.7 * slow + 0.3 * quick
}

fn blurred(values: [F64]) -> List<F64> {
  List.filled_by(values.size, i => {
    near = values[max(0, i - 4)..min(values.size, i + 5)]
    near.sum() / F64(near.size)
  })
}

// Pinches the pile together at its ends, and squeezes one that is too tall for the picture.
fn Crumb.round_off(edit self, xs: [F64]) {
  squeeze = min(1.0, tallest / max(1.0, @crest.max() else 0.0))
  half_width = max(1.0, xs.last() else 0.0)
  for i, edit height in @crest { height *= squeeze * taper(xs[i] / half_width) }
  for edit flake in @flakes {
    for edit knot in flake {
      knot.y *= squeeze * taper(knot.x / half_width)
      knot.thickness *= squeeze * (0.4 + 0.6 * taper(knot.x / half_width))
    }
  }
}

fn taper(across: F64) -> F64 { 0.3 + 0.7 * max(0.0, 1.0 - across.powi(4)).sqrt() }
