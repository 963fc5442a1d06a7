import random
import ./crease { Crease, Heading }
import ./helpers { pull_to, wait }
import ./kitchen { Kitchen, tray_count }
import ./parcel { Parcel }
import ./parcel_picture { reach }
import ./sprites { swelling }

fn expect_in_view(parcel: Parcel) {
  for bite in parcel.bites {
    expect F64(max(bite.at.x.abs(), bite.at.y.abs())) + swelling <= reach
  }

  for layout in [wide, tall] {
    for center in layout.places[..tray_count] {
      expect parcel.bites.all(bite => {
        at = center + bite.at.position()
        0.0 <= at.x <= layout.width and 0.0 <= at.y <= layout.height
      })
    }
  }
}

test "wherever folds leave dough, it is within its picture, and on the stage from any tray" (
  seed: u8,
) {
  set_time_limit(2m)
  var rng = random.new(seed), kitchen = Kitchen(seed)
  kitchen.add_dough(0)
  for _ in 0..rng.below(12) {
    pull_to(edit kitchen, Vector.polar(rng.float() * 6.3, 200.0), 400ms)
    wait(edit kitchen, 2s)
  }

  for _ in 0..8 {
    parcel = kitchen.places[0]?.parcel() else panic("the dough is on its tray")
    expect_in_view(parcel)
    heading = Heading.all[rng.below(8)]
    through = parcel.bites[rng.below(parcel.bites.size)].at
    _ = kitchen.fold(0, Crease { heading, offset: heading.measure(through) }) catch _ { continue }
  }
}
