// Puts a verdict into words.
import ./bread { shade_of }
import ./stall { Serving }
import ./status { millimeters }
import ./verdict { Stars }

pub fn stars_text(stars: Stars) -> Text { "★".repeat(stars) + "☆".repeat(5 - stars) }

// The heading of a rush's closing card. A perfect rush takes RM 22.00.
pub table title_for(takings: Int) -> Str {
  0           => "A quiet morning"
  1..=799     => "Still learning the dough"
  800..=1499  => "A decent breakfast"
  1500..=1999 => "The regulars will be back"
  else        => "Raja roti!"
}

// A customer mentions the worst thing about the bread, and is gentle if it cost just one star.
pub fn remark(serving: Serving) -> Text {
  (verdict, dish, bread) = (serving.verdict, serving.customer.dish, serving.bread)
  shades = [shade_of(bread.back), shade_of(bread.face)]
  too_few = bread.parcel.bites.count(bite => bite.layers < dish.fewest)
  too_many = bread.parcel.bites.count(bite => bite.layers > dish.most)
  if shades.has(:burnt) { return "Aiyo, this is charcoal. I'm not paying for that." }
  if shades.has(:raw) {
    return "Boss, one side is still raw. I'm not paying for that."
  }

  if verdict.lost_to_thickness > 5 - verdict.layer_stars {
    return if verdict.lost_to_thickness == 1 {
      "So close! It's only a little thick. Stretch it a bit more."
    } else {
      "So doughy! Stretch it until you can see the tray."
    }
  }

  if verdict.layer_stars == 4 {
    return if too_few >= too_many {
      "So close! Some bites need more layers. Fold a bit more over."
    } else {
      "So close! Some bites have too many layers. Fold a bit less over."
    }
  }

  if verdict.layer_stars < 5 {
    return if too_few >= too_many {
      "Where are my layers? Too much of this is flat."
    } else {
      "Wah, so many folds. I wanted it lighter."
    }
  }

  if verdict.lost_to_frying > 0 {
    return "Lovely layers, but I asked for {dish.shade.label} on both sides."
  }

  if verdict.lost_to_drying > 0 {
    return "Lovely layers, but a bit leathery. More oil next time."
  }

  "Sedap! Look at those flakes."
}

// One line of the bill: what was judged, what was found, and the stars that it won or lost.
pub data Finding { topic: Text, detail: Text, effect: Text, is_good: Bool }

pub fn findings(serving: Serving) -> List<Finding> {
  (verdict, dish, bread) = (serving.verdict, serving.customer.dish, serving.bread)
  (back, face) = (shade_of(bread.back), shade_of(bread.face))
  sides = if back == face { "{back.label} on both sides" } else { "{back.label} and {face.label}" }
  var bill: List<Finding> = [
    Finding {
      topic: "Layers",
      detail: "{verdict.right_share}% of bites had {dish.fewest}–{dish.most}",
      effect: "{verdict.layer_stars} ★",
      is_good: verdict.layer_stars == 5,
    },
    deduction(
      "Thinness",
      "{millimeters(bread.parcel.layer_microns())} a layer",
      verdict.lost_to_thickness,
    ),
    if verdict.is_edible {
      deduction("Frying", sides, verdict.lost_to_frying)
    } else {
      Finding { topic: "Frying", detail: sides, effect: "no sale", is_good: false }
    },
    deduction(
      "Oil",
      if verdict.lost_to_drying > 0 { "dried out" } else { "supple" },
      verdict.lost_to_drying,
    ),
  ]

  if verdict.is_raised_to_one_star {
    bill.push(Finding {
      topic: "Minimum",
      detail: "an edible bread always gets one star",
      effect: "1 ★",
      is_good: false,
    })
  }

  bill
}

fn deduction(topic: Str, detail: Str, lost: Stars) -> Finding {
  Finding { topic, detail, effect: if lost == 0 { "✓" } else { "−{lost} ★" }, is_good: lost == 0 }
}
