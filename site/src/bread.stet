// A bread is a parcel that has touched the griddle, after which its layers are set.
import ./parcel { Parcel }
import ./sheet { Dryness }
import ./ticks

// Each shade begins after a side has had this many seconds on the griddle.
pub table Shade | from: Int | label: Str {
  raw           | 0         | "raw"
  pale          | 4         | "pale"
  golden        | 9         | "golden"
  crisp         | 15        | "crisp"
  burnt         | 22        | "burnt"
}

// How many ticks a side has had on the griddle. It gets no blacker than this.
pub const blackest = 26 * ticks.per_second
pub type Browning = Int where 0 <= it <= blackest

pub fn shade_of(browning: Browning) -> Shade {
  Shade.all.last_where(shade => browning >= shade.from * ticks.per_second) else :raw
}

// The back is the side that lay on the counter, and the face is the one with the flaps.
pub data Bread {
  parcel: Parcel,
  dryness: Dryness = 0,
  back: Browning = 0,
  face: Browning = 0,
  is_flipped: Bool = false,
}

pub fn Bread.underside(self) -> Browning {
  if @is_flipped { @face } else { @back }
}

pub fn Bread.top_side(self) -> Browning {
  if @is_flipped { @back } else { @face }
}

// What one tick on the griddle does. It browns the side that is down, and changes nothing else.
pub spec fn Bread.has_fried_from(self, before: Bread) -> Bool {
  identical(self, Bread { ..before, back: @back, face: @face })
    and @top_side() == before.top_side()
    and @underside() == min(before.underside() + 1, blackest)
}

pub fn Bread.fry(edit self) {
  claim @has_fried_from(old self)

  if @is_flipped { @face = min(@face + 1, blackest) } else { @back = min(@back + 1, blackest) }
}
