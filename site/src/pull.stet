// What a hand at the edge does to a sheet. The feel of the dough is tuned here, and its rules are
// left to `Sheet.widen`.
import math { tau }
import ./patch { Area, Patch, largest_area, smallest_area }
import ./sheet { Sheet, Wedge, index_of, rings, wedges }
import ./vector { Vector }

// There is no room on the counter to pull an edge further out than this.
pub const widest_radius = 130.0

// A pull is felt this many wedges to either side of the hand.
const spread = 11.5

// How far a hand has to be beyond the edge to strain the dough to its limit.
const tearing_lead = 22.0

// The most that a slack wedge's area grows in a tick.
const fastest_growth = 0.06

pub fn wedge_toward(position: Vector) -> Wedge {
  (position.angle() / tau * F64(wedges)).round().to_int_clamped().floor_mod(wedges)
}

// One tick of pulling, by a hand that is measured from the middle of the sheet.
pub fn pull(edit sheet: Sheet, hand: Vector) {
  // A tear starts only in a patch whose own strain has passed the limit.
  claim every index, patch in sheet.patches {
    if patch.is_torn and not (old sheet.patches)[index].is_torn { patch.is_past(sheet.limit()) }
  }

  // Each patch keeps its dough, so one that has got wider has got thinner.
  claim every index, patch in sheet.patches {
    spec before = (old sheet.patches)[index]
    patch.dough == before.dough
      and (patch.area > before.area) == (patch.thickness() < before.thickness())
  }

  areas = pulled_areas(sheet, hand)
  sheet.widen(areas)
}

fn pulled_areas(sheet: Sheet, hand: Vector) -> List<Area> {
  growth = growth_at_hand(sheet, hand)
  var areas = List<Area>()
  for wedge in 0..wedges {
    room = ((widest_radius - sheet.radius(wedge)) / 8.0).clamp(0.0, 1.0)
    share = growth * room * felt_at(wedge, hand)
    for ring in 0..rings {
      index = index_of(wedge, ring)
      patch = sheet.patches[index]
      grown = F64(patch.area) * (1.0 + share * sheet.softness[index] * give(patch, sheet))
      areas.push(grown.round().to_int_clamped(smallest_area, largest_area))
    }
  }

  areas
}

// The edge chases the hand, but tense dough drags behind it.
fn growth_at_hand(sheet: Sheet, hand: Vector) -> F64 {
  wedge = wedge_toward(hand)
  radius = sheet.radius(wedge)
  patches = sheet.patches[index_of(wedge, 0)..=index_of(wedge, rings - 1)]
  effort = patches.map(patch => effort_of(patch, sheet)).max() else 0.0
  gap = hand.length() - radius - tearing_lead * effort
  (0.6 * gap / radius).clamp(0.0, fastest_growth)
}

// This falls smoothly from 1 at the hand to 0 at the end of its spread.
fn felt_at(wedge: Wedge, hand: Vector) -> F64 {
  half_turn = F64(wedges) / 2.0
  apart =
    (F64(wedge) - hand.angle() / tau * F64(wedges) + half_turn).floor_mod(F64(wedges)) - half_turn
  nearness = max(0.0, 1.0 - (apart / spread).powi(2))
  nearness * nearness
}

// How near a patch is to tearing, from 0 to 1. A hole doesn't resist at all.
pub fn effort_of(patch: Patch, sheet: Sheet) -> F64 {
  if patch.is_torn { 0.0 } else { min(1.0, F64(patch.strain()) / F64(sheet.limit())) }
}

// Dough stiffens as it nears its limit, which leaves a moment in which to let go.
fn give(patch: Patch, sheet: Sheet) -> F64 { 1.0 - 0.86 * effort_of(patch, sheet) }
