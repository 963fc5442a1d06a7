// The few words that say how each piece is doing.
import ./bread { Bread, shade_of }
import ./crease { Crease }
import ./kitchen { Conditions, Piece, Place, fold_on_tray, is_on_griddle }
import ./parcel { Parcel }
import ./sheet { Sheet }
import ./ticks
import ./verdict { thin_enough, too_dry }

pub type Tone = quiet | waiting | ready | urgent
pub data Status { text: Text, tone: Tone }

// A sheet with no more strain than this is as good as rested.
pub const rested_strain = 10

// The cook is warned eight seconds before dough is too dry, however fast it is drying.
pub fn needs_oil(sheet: Sheet, conditions: Conditions) -> Bool {
  sheet.dryness + 8 * ticks.per_second * Int(conditions.drying_rate) >= too_dry
}

// This rounds up, so that dough never reads as thin enough before it is.
pub fn millimeters(microns: Int) -> Text { "{(F64(microns.ceil_div(10)) / 100.0).to_fixed(2)} mm" }

expect [500, 501, 2200].map(millimeters) == ["0.50 mm", "0.51 mm", "2.20 mm"]

pub fn status_of(piece: Piece?, place: Place, conditions: Conditions) -> Status? {
  match piece?.state {
    none if conditions.is_out(place) => Status { text: "No gas", tone: :quiet }
    none => if is_on_griddle(place) { none } else { Status { text: "Tap for dough", tone: :quiet } }
    some(:flat(sheet)) => sheet_status(sheet, conditions)
    some(:folded(sheet, parcel)) => parcel_status(parcel, sheet, conditions)
    some(:fried(bread)) => bread_status(bread)
  }
}

// What letting go of a fold would make.
pub fn fold_status(piece: Piece, crease: Crease) -> Status {
  folded = fold_on_tray(piece.parcel(), crease) catch refusal {
    text = if refusal == :off_the_tray { "Off the tray" } else { "No fold" }
    return Status { text, tone: :quiet }
  }

  Status { text: "Makes {layers_in(folded)}", tone: :waiting }
}

pub fn layers_in(parcel: Parcel) -> Text {
  (fewest, most) = parcel.usual_layers()
  if fewest == most { most.with_noun("layer", "layers") } else { "{fewest}–{most} layers" }
}

fn sheet_status(sheet: Sheet, conditions: Conditions) -> Status {
  microns = sheet.kept_microns()
  (word, tone) = if sheet.tension() * 4 > sheet.limit() * 3 {
    ("Let go!", Tone.urgent)
  } else if needs_oil(sheet, conditions) {
    ("Needs oil", :urgent)
  } else if microns <= thin_enough {
    ("Thin enough", :ready)
  } else if sheet.tension() > rested_strain {
    ("Tense", :waiting)
  } else {
    ("Ready to pull", :ready)
  }

  Status { text: "{word} · {millimeters(microns)}", tone }
}

fn parcel_status(parcel: Parcel, sheet: Sheet, conditions: Conditions) -> Status {
  layers = layers_in(parcel)
  if needs_oil(sheet, conditions) {
    return Status { text: "Needs oil · {layers}", tone: :urgent }
  }

  Status { text: "Folded · {layers}", tone: :ready }
}

fn bread_status(bread: Bread) -> Status {
  (top, under) = (shade_of(bread.top_side()), shade_of(bread.underside()))
  tone: Tone = match under {
    :raw => :waiting
    :pale | :golden => :ready
    :crisp | :burnt => :urgent
  }

  Status { text: "Top {top.label} · under {under.label}", tone }
}
