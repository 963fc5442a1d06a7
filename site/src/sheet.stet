// A sheet is a disc of patches, cut like a dartboard into wedges and rings. A patch knows only its
// area, and the outline follows from those, so the sheet can't look wider than its dough allows.
import math { pi, tau }
import random
import ./patch { Area, Dough, Limit, Patch, largest_area, smallest_area }
import ./ticks

pub const wedges = 48
pub const rings = 6
pub const patch_count = wedges * rings

pub type Wedge = Int where 0 <= it < wedges
pub type Ring = Int where 0 <= it < rings

// How many ticks of ordinary air the dough has had since it was oiled. It gets no drier than this.
pub const driest = 55 * ticks.per_second
pub type Dryness = Int where 0 <= it <= driest

// The patches of a wedge are next to each other in the list, from the middle out.
pub fn index_of(wedge: Wedge, ring: Ring) -> Int { wedge * rings + ring }

// A new round is 46 units in radius and 2.2 mm thick, and its rings are equally wide.
fn first_area(index: Size) -> Area { 385 * (2 * (index % rings) + 1) }
fn portion(index: Size) -> Dough { first_area(index) * 2_200_000_000 }

pub type Sheet {
  pub readonly patches: List<Patch>,
  // No dough is kneaded quite evenly. This is how readily each patch gives, which is around 1.
  pub readonly softness: List<F64>,
  pub readonly dryness: Dryness = 0,
}
  claim @patches.size == patch_count
  // Whatever is done to a sheet, each patch has just the dough that it began with.
  claim every index, patch in @patches { patch.dough == portion(index) }

// With no wobble the round is a true circle. With some, it looks patted out by hand.
pub fn Sheet.new(seed: Int, wobble: F64 = 0.0) -> Sheet {
  claim every patch in result.patches { not patch.is_torn }

  patches = List.filled_by(patch_count, index => {
    area = F64(first_area(index)) * (1.0 + wobble * waviness(index / rings, seed))
    Patch(portion(index), area.to_int_clamped(smallest_area, largest_area))
  })

  Sheet { patches, softness: knead(seed) }
}

fn waviness(wedge: Int, seed: Int) -> F64 {
  (angle, phase) = (F64(wedge) * tau / F64(wedges), F64(seed))
  (2.0 * angle + phase).sin()
    + 0.8 * (3.0 * angle + 2.3 * phase).sin()
    + 0.6 * (5.0 * angle + 4.1 * phase).sin()
}

// A few slow waves round the sheet make its soft and firm parts. The rim is firmest, which is why
// it stays thick.
fn knead(seed: Int) -> List<F64> {
  var rng = random.new(seed)
  phases = [rng.float() * tau, rng.float() * tau, rng.float() * tau]
  by_ring = [0.95, 1.0, 1.06, 1.1, 1.08, 0.84]
  List.filled_by(patch_count, index => {
    (angle, ring) = (F64(index / rings) * tau / F64(wedges), index % rings)
    lumps = (3.0 * angle + phases[0] + F64(ring)).sin()
      + (5.0 * angle + phases[1] - 1.7 * F64(ring)).sin()
      + (9.0 * angle + phases[2] + 2.3 * F64(ring)).sin()
    by_ring[ring] + 0.05 * lumps
  })
}

// The strain that tears this sheet. It falls from 220% to 120% as the sheet dries.
pub fn Sheet.limit(self) -> Limit {
  claim 120 <= result <= 220
  claim if @dryness == 0 { result == 220 }
  claim if @dryness == driest { result == 120 }

  220 - 100 * @dryness / driest
}

pub proof fn drier_is_no_stronger(fresh: Sheet, dry: Sheet) {
  require fresh.dryness <= dry.dryness
  claim dry.limit() <= fresh.limit()
}

// Widens each patch to the area that is given for it. This is the only way that a sheet gets wider,
// so the code that works out a pull can propose whatever it likes.
pub fn Sheet.widen(edit self, areas: [Area]) {
  require areas.size == patch_count
  claim @dryness == old @dryness
  claim every index, patch in @patches {
    spec before = (old @patches)[index]
    patch.area == max(areas[index], before.area) and patch.is_stretched_from(before, @limit())
  }

  limit = @limit()
  for index, edit patch in @patches { patch.widen(areas[index], limit) }
}

// One tick of springing back and relaxing.
pub fn Sheet.rest(edit self) {
  claim @dryness == old @dryness
  claim every index, patch in @patches { patch.has_rested_from((old @patches)[index]) }
  claim @will_end_like(old self)

  for edit patch in @patches { patch.rest() }
}

// Whether two sheets would spring back to the same thing.
pub spec fn Sheet.will_end_like(self, other: Sheet) -> Bool {
  every index, patch in @patches {
    spec twin = other.patches[index]
    patch.kept_area() == twin.kept_area() and patch.is_torn == twin.is_torn
  }
}

pub proof fn like_sheets_settle_as_thick(hurried: Sheet, rested: Sheet) {
  require hurried.will_end_like(rested)
  claim hurried.kept_microns() == rested.kept_microns()

  strain_adds_no_thickness(hurried.settled().patches, rested.settled().patches)
}

// This sheet once it has finished springing back. That takes no time, so it is no drier.
pub fn Sheet.settled(self) -> Sheet {
  claim result.dryness == @dryness and identical(result.softness, @softness)
  claim every index, patch in result.patches { patch.is_settled_from(@patches[index]) }

  var sheet = copy self
  for edit patch in sheet.patches { patch.settle() }
  sheet
}

// One tick in the open air, which dries dough this many times as fast as usual.
pub fn Sheet.dry(edit self, rate: u8) {
  claim @patches == old @patches and @dryness == min(old @dryness + rate, driest)

  @dryness = min(@dryness + rate, driest)
}

pub fn Sheet.oil(edit self) {
  claim @patches == old @patches and @dryness == 0

  @dryness = 0
}

pub fn Sheet.radius(self, wedge: Wedge, ring: Ring = rings - 1) -> F64 {
  radius_of(@patches, wedge, ring)
}

// How far out a ring of a wedge reaches, which is as far as the areas inside it need.
pub fn radius_of(patches: [Patch], wedge: Wedge, ring: Ring) -> F64 {
  area = patches[index_of(wedge, 0)..=index_of(wedge, ring)].sum(patch => patch.area)
  (F64(area) / 100.0 * F64(wedges) / pi).sqrt()
}

// The greatest strain in any patch that is still whole.
pub fn Sheet.tension(self) -> Int {
  var greatest = 0
  for patch in @patches {
    if not patch.is_torn { greatest = max(greatest, patch.strain()) }
  }

  greatest
}

pub fn Sheet.torn_count(self) -> Int { @patches.count(patch => patch.is_torn) }

pub fn Sheet.microns(self) -> Int { average_microns(@patches) }

// The thickness that this sheet will have once it has sprung back, which is what a customer gets.
pub fn Sheet.kept_microns(self) -> Int { @settled().microns() }

// A torn patch makes no layer, so this is the average thickness of those that are whole.
pub fn average_microns(patches: [Patch]) -> Int {
  whole = patches.filter(patch => not patch.is_torn)
  if whole.is_empty() { return 0 }
  whole.sum(patch => patch.dough / 1_000_000) / whole.sum(patch => patch.area)
}

proof fn strain_adds_no_thickness(these: [Patch], those: [Patch]) {
  require these.size == those.size
  require every index, patch in these {
    spec twin = those[index]
    patch.dough == twin.dough and patch.area == twin.area and patch.is_torn == twin.is_torn
  }

  spec whole = these.filter(patch => not patch.is_torn)
  spec twins = those.filter(patch => not patch.is_torn)
  claim whole.size == twins.size
  claim whole.sum(patch => patch.dough / 1_000_000) == twins.sum(patch => patch.dough / 1_000_000)
  claim whole.sum(patch => patch.area) == twins.sum(patch => patch.area)

  if these.size > 0 {
    strain_adds_no_thickness(these[..these.size - 1], those[..those.size - 1])
  }
}
