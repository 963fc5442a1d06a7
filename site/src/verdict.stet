// What customers order, and how they judge what they get.
import ./bread { Bread, Shade, shade_of }
import ./parcel { Bite, share_per_star }
import ./shape { Shape }
import ./sheet { Sheet, driest }

// The prices are in sen, of which there are 100 to a ringgit.
pub table Dish | title: Str      | fewest: Int | most: Int | shade: Shade | price: Int {
  lembut       | "Roti lembut"   | 3           | 5         | :pale        | 150
  canai        | "Roti canai"    | 6           | 9         | :golden      | 200
  garing       | "Roti garing"   | 4           | 8         | :crisp       | 250
  berlapis     | "Roti berlapis" | 11          | 18        | :golden      | 300
}

pub fn Dish.accepts(self, layers: Int) -> Bool { @fewest <= layers <= @most }

pub fn ringgit(sen: Int) -> Text { "RM {sen / 100}.{(sen % 100).zero_pad(2)}" }

// A layer is thin enough at this many microns, and doughy above it.
pub const thin_enough = 500

// Dough is leathery if it is this dry when it is fried.
pub const too_dry = driest * 7 / 10

pub type Stars = Int where 0 <= it <= 5

// The layers earn up to five stars, and each of the other three can only take some away.
pub data Verdict {
  // The percentage of bites that had the layers that were ordered.
  right_share: Int,
  layer_stars: Stars,
  lost_to_thickness: Stars,
  lost_to_frying: Stars,
  lost_to_drying: Stars,
  is_edible: Bool,
  // An edible bread always gets one star, even if it has lost all that its layers earned.
  is_raised_to_one_star: Bool,
  stars: Stars,
  pay: Int,
}

pub fn judge(dish: Dish, bread: Bread) -> Verdict {
  spec bites = bread.parcel.bites
  spec right = bites.count(bite => dish.fewest <= bite.layers <= dish.most)

  // Customers judge by the layers: one star, and one more for each 18% of bites that are right.
  claim if bites.size > 0 { result.right_share == right * 100 / bites.size }
  claim result.layer_stars == 1 + min(4, result.right_share / 18)
  claim result.stars <= result.layer_stars
  claim if result.is_edible {
    spec lost = result.lost_to_thickness + result.lost_to_frying + result.lost_to_drying
    result.stars == max(1, result.layer_stars - lost)
  }

  // Nothing else can make up for the wrong layers.
  claim if right == 0 { result.stars <= 1 }
  claim if result.stars == 5 { right * 100 >= bites.size * 72 }

  // Nobody pays more than the price, or pays for a bread with a side that is raw or burnt.
  claim 0 <= result.pay <= dish.price and result.pay * 5 == dish.price * result.stars
  claim (result.pay > 0) == (200 <= bread.back < 1100 and 200 <= bread.face < 1100)

  right_share = share_accepted(dish, bread.parcel.bites)
  layer_stars = 1 + min(4, right_share / share_per_star)
  shades = [shade_of(bread.back), shade_of(bread.face)]
  is_edible = shades.all(shade => shade is not :raw | :burnt)
  lost_to_thickness = thickness_penalty(bread.parcel.layer_microns())
  lost_to_frying = if shades.all(shade => shade == dish.shade) { 0 } else { 1 }
  lost_to_drying = if bread.dryness >= too_dry { 1 } else { 0 }
  stars_left = layer_stars - lost_to_thickness - lost_to_frying - lost_to_drying
  stars = if is_edible { max(1, stars_left) } else { 0 }
  Verdict {
    right_share,
    layer_stars,
    lost_to_thickness,
    lost_to_frying,
    lost_to_drying,
    is_edible,
    is_raised_to_one_star: is_edible and stars > stars_left,
    stars,
    pay: dish.price * stars / 5,
  }
}

// However a sheet is torn, strained or folded, its bread is judged by the thickness that its label
// showed.
pub proof fn thin_enough_is_never_doughy(sheet: Sheet, bread: Bread, dish: Dish) {
  require identical(bread.parcel.shape, Shape(sheet.settled()))
  claim bread.parcel.layer_microns() == sheet.kept_microns()
  claim (judge(dish, bread).lost_to_thickness == 0) == (sheet.kept_microns() <= thin_enough)
}

// A parcel whose label matches an order earns all five stars for its layers.
pub proof fn matching_label_earns_five(bread: Bread, dish: Dish) {
  spec usual = bread.parcel.usual_layers()
  claim if dish.fewest <= usual.0 and usual.1 <= dish.most { judge(dish, bread).layer_stars == 5 }
}

pub fn share_accepted(dish: Dish, bites: [Bite]) -> Int {
  if bites.is_empty() { return 0 }
  bites.count(bite => dish.accepts(bite.layers)) * 100 / bites.size
}

fn thickness_penalty(microns: Int) -> Stars {
  if microns <= thin_enough {
    0
  } else if microns <= 750 {
    1
  } else if microns <= 1200 {
    2
  } else {
    4
  }
}
