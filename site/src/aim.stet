// Lines up a fold without a pointer.
import ./crease { Crease, Heading }
import ./kitchen { fits_tray }
import ./parcel { Parcel }

// The first offer is to fold the parcel in half, across its length, from a side that keeps it on
// its tray.
pub fn first_crease(parcel: Parcel) -> Crease {
  is_wide = parcel.bounds.width() >= parcel.bounds.height()
  crease = through_middle(parcel, if is_wide { :east } else { :south })
  if fits_tray(parcel.folded(crease)) { crease } else { turned(parcel, crease, 4) }
}

// Turns the crease by this many eighths of a turn, and puts it back through the middle.
pub fn turned(parcel: Parcel, crease: Crease, eighths: Int) -> Crease {
  through_middle(parcel, Heading.all[(Int(crease.heading) + eighths).floor_mod(8)])
}

// Makes the flap larger or smaller by some steps, as long as that leaves a fold.
pub fn slid(parcel: Parcel, crease: Crease, steps: Int) -> Crease {
  moved = Crease { ..crease, offset: crease.offset + 6 * steps }
  if parcel.can_fold(moved) { moved } else { crease }
}

fn through_middle(parcel: Parcel, heading: Heading) -> Crease {
  total = parcel.bites.sum(bite => heading.measure(bite.at))
  Crease { heading, offset: total / max(1, parcel.bites.size) }
}
