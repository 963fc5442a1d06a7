// One sentence of advice about the piece that the cook last touched.
import ./bread { Bread, shade_of }
import ./kitchen { Kitchen, Place, fits_griddle, is_on_griddle }
import ./parcel { Parcel }
import ./sheet { Sheet, rings, wedges }
import ./status { needs_oil, rested_strain }
import ./verdict { thin_enough }

const oil_advice = "It is drying out. Tap the oil bowl, or drag oil onto it."

pub fn advice(kitchen: Kitchen, place: Place) -> Str {
  match kitchen.places[place]?.state {
    none => if kitchen.places.all(piece => piece is none) {
      "Tap a tray to pat out a round of dough."
    } else {
      "Go back to a piece that is waiting, or tap a tray to start another."
    }
    some(:flat(sheet) | :folded(sheet, _)) if needs_oil(sheet, kitchen.conditions) => oil_advice
    some(:flat(sheet)) => for_sheet(sheet)
    some(:folded(_, parcel)) => for_parcel(parcel)
    some(:fried(bread)) => for_bread(bread, is_on_griddle(place))
  }
}

fn for_sheet(sheet: Sheet) -> Str {
  if sheet.kept_microns() <= thin_enough {
    return "Thin enough! Drag an edge inward to fold it. Each fold in half doubles the layers."
  }

  if sheet.tension() <= rested_strain {
    return "Drag an edge outward, and let go before it turns red. You want 0.50 mm or less."
  }

  if slack_wedges(sheet) > wedges / 5 { return "Now pull the sides that are still pale." }
  "It is tense all round, so let it rest. Work on another tray meanwhile."
}

fn slack_wedges(sheet: Sheet) -> Int {
  sheet.patches.chunks(rings)
    .list()
    .count(wedge => wedge.all(patch => patch.strain() <= 2 * rested_strain))
}

fn for_parcel(parcel: Parcel) -> Str {
  if not fits_griddle(parcel) {
    return "Fold it again from another side, so that it fits the griddle."
  }

  "Fold until the layers match an order, and then drag it by its middle to the griddle."
}

fn for_bread(bread: Bread, is_frying: Bool) -> Str {
  (top, under) = (shade_of(bread.top_side()), shade_of(bread.underside()))
  if top == :burnt or under == :burnt { return "That is burnt. Drag it to the scraps." }
  if not is_frying {
    return "It won't brown any more here. Drag it to a customer, or back to the griddle."
  }

  if top == :raw {
    return "Tap it to flip it, once the underside is the shade that was ordered."
  }

  "When both sides are the shade that was ordered, drag it to the customer."
}
