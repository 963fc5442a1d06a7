// A patch is the smallest part of a sheet. The first two rules of the stall are kept here: its
// dough never changes, and it tears only when it is strained past the limit. No other file can
// write a patch's fields.

// An area is in hundredths of a square unit, where a unit is 2 mm of the counter.
pub const smallest_area = 100
pub const largest_area = 120_000
pub type Area = Int where smallest_area <= it <= largest_area

// An amount of dough is an area times a thickness in picometers. That is fine enough for the very
// least widening to show in the thickness.
pub type Dough = Int where 100_000_000_000 <= it <= 100_000_000_000_000

// Strain is how much wider a patch is than it has relaxed to, in percent. The oiled counter holds
// this much of it, and any more springs back.
pub const holding_strain = 75

// The strain that tears dough. It is always more than the counter holds.
pub type Limit = Int where holding_strain < it <= 1000

pub type Patch {
  pub readonly dough: Dough,
  pub readonly area: Area,
  pub readonly relaxed_area: Area,
  pub readonly is_torn: Bool = false,
}
  claim @relaxed_area <= @area

pub fn Patch.new(dough: Dough, area: Area) -> Patch { Patch { dough, area, relaxed_area: area } }

// The thickness in picometers.
pub fn Patch.thickness(self) -> Int {
  claim result * @area <= @dough < (result + 1) * @area

  @dough / @area
}

pub fn Patch.microns(self) -> Int { @thickness() / 1_000_000 }

pub proof fn wider_is_thinner(narrow: Patch, wide: Patch) {
  require narrow.dough == wide.dough and narrow.area < wide.area
  claim wide.thickness() < narrow.thickness()
}

pub fn Patch.strain(self) -> Int { (@area - @relaxed_area) * 100 / @relaxed_area }

// This says what the strain is without the rounding, and without sharing any code with `widen`.
pub spec fn Patch.is_past(self, limit: Int) -> Bool {
  (@area - @relaxed_area) * 100 > @relaxed_area * limit
}

// What any stretching does. The patch keeps its dough, and tears just when it is widened to a
// strain that is past the limit.
pub spec fn Patch.is_stretched_from(self, before: Patch, limit: Int) -> Bool {
  @dough == before.dough
    and @relaxed_area == before.relaxed_area
    and @area >= before.area
    and @is_torn == (before.is_torn or (@area > before.area and @is_past(limit)))
}

// Spreads the same dough over a larger area. An area that isn't larger changes nothing.
pub fn Patch.widen(edit self, area: Area, limit: Limit) {
  claim @area == max(area, old @area) and @is_stretched_from(old self, limit)

  if area <= @area { return }
  @area = area
  if area * 100 > @relaxed_area * (100 + limit) { @is_torn = true }
}

// What one tick of being left alone does. The patch springs back just when it has more strain than
// the counter holds, and no further than that. If it has any strain, some of that eases.
pub spec fn Patch.has_rested_from(self, before: Patch) -> Bool {
  @dough == before.dough
    and @is_torn == before.is_torn
    and @area <= before.area
    and @relaxed_area >= before.relaxed_area
    and (@area < before.area) == before.is_past(holding_strain)
    and @area >= min(before.area, before.relaxed_area * (100 + holding_strain) / 100)
    and (@area == @relaxed_area or @relaxed_area > before.relaxed_area)
}

fn Patch.held_area(self) -> Int { @relaxed_area * (100 + holding_strain) / 100 }

// One tick of being left alone. Strain that the counter can't hold springs back within half a
// second, and the rest eases away in about eight seconds.
pub fn Patch.rest(edit self) {
  claim @has_rested_from(old self)

  if @area > @held_area() { @area -= (@area - @held_area()).ceil_div(6) }
  @relaxed_area = min(@area, @relaxed_area + max(1, (@relaxed_area + 340) / 680))
}

pub spec fn Patch.rested(self) -> Patch {
  var later = self
  later.rest()
  later
}

// The area that this patch ends with, if it is left alone.
pub spec fn Patch.kept_area(self) -> Int {
  decreases @area

  if @is_past(holding_strain) { @rested().kept_area() } else { @area }
}

// What springing back all the way does. It loses no dough, and neither makes nor mends a tear.
pub spec fn Patch.is_settled_from(self, before: Patch) -> Bool {
  @dough == before.dough
    and @is_torn == before.is_torn
    and @area == before.kept_area()
    and not @is_past(holding_strain)
    and (before.is_past(holding_strain) or self == before)
}

// Finishes springing back at once. The strain that the counter holds still needs time to ease.
pub fn Patch.settle(edit self) {
  claim @is_settled_from(old self)

  while @area > @held_area() { @rest() }
}
