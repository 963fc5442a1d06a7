// A morning at the stall, in which the kitchen feeds the queue.
import ./bread { Bread }
import ./kitchen { Hold, Kitchen, Place, Refusal }
import ./queue { Customer, Mode, Queue, Seat }
import ./verdict { Verdict, judge }

// The customer is as they were just before this bread came.
pub data Serving { customer: Customer, bread: Bread, verdict: Verdict }

pub fn Serving.still_to_come(self) -> Int { @customer.still_to_come() - 1 }
pub fn Serving.tip(self) -> Int { @customer.tip_for(@verdict.stars) }

pub type Stall {
  pub kitchen: Kitchen,
  pub readonly queue: Queue,
  pub readonly servings: List<Serving> = [],
}
  // Everyone who has come is waiting, has had their last bread, or has given up.
  claim @queue.arrived
    == @queue.waiting() + @servings.count(serving => serving.still_to_come() == 0) + @queue.gave_up
  // Each verdict is that of the bread that was served, against the order of whoever got it.
  claim every serving in @servings {
    serving.verdict == judge(serving.customer.dish, serving.bread)
  }

pub fn Stall.new(mode: Mode, seed: Int) -> Stall {
  conditions = if mode is :week(day) { day.conditions } else { :usual }
  Stall { kitchen: Kitchen(seed, conditions: conditions), queue: Queue(mode, seed) }
}

pub fn Stall.tick(edit self, hold: Hold?) {
  claim @kitchen.has_ticked_from(old @kitchen, hold) and identical(@servings, old @servings)

  // No dough gets wider, tears or mends by itself, and the hand can't mend it either.
  claim every place, piece in @kitchen.places {
    if piece?.sheet() is some(sheet) and (old @kitchen).places[place]?.sheet() is some(was) {
      spec is_pulled = hold?.place == place and hold?.pulling_to is not none
      every index, patch in sheet.patches {
        spec before = was.patches[index]
        if is_pulled {
          patch.is_torn or not before.is_torn
        } else {
          patch.area <= before.area and patch.is_torn == before.is_torn
        }
      }
    }
  }

  @kitchen.tick(hold)
  @queue.tick()
}

// What a sale does. The bread that lay in this place goes, just as it was, to whoever sat in this
// seat. It leaves the kitchen, so it is sold only once. The customer leaves if it was their last,
// and otherwise stays with the patience that they had. No other piece or customer is touched.
pub spec fn Stall.has_sold(self, before: Stall, place: Place, seat: Seat) -> Bool {
  some(:fried(bread)) = before.kitchen.places[place]?.stage else return false
  customer = before.queue.seats[seat] else return false
  serving = @servings.last() else return false
  is_seat_right = if customer.served + 1 == customer.ordered {
    @queue.seats[seat] is none
  } else {
    @queue.seats[seat] == Customer {
      ..customer,
      served: customer.served + 1,
      is_ready_to_tip: customer.is_ready_to_tip and serving.verdict.stars == 5,
    }
  }

  identical(serving.bread, bread)
    and serving.customer == customer
    and identical(@servings, before.servings + [serving])
    and @kitchen.places[place] is none
    and @kitchen.differs_only_at(before.kitchen, [place])
    and is_seat_right
    and every other, seated in @queue.seats { other == seat or seated == before.queue.seats[other] }
}

pub fn Stall.serve(edit self, place: Place, seat: Seat) {
  claim succeeds
    == ((old @kitchen).places[place]?.stage is some(:fried(_))
      and (old @queue).seats[seat] is not none)
  claim if fails { identical(self, old self) } else { @has_sold(old self, place, seat) }

  bread = @kitchen.bread_at(place)
  customer = copy @queue.seats[seat] else fail Refusal.no_customer
  verdict = judge(customer.dish, bread)
  @servings.push(Serving { customer, bread, verdict })
  @kitchen.clear(place)
  @queue.hand_over(seat, verdict.stars)
}

// The customer who would like this bread best. Of two who would like it equally, it is the one with
// less patience left.
pub fn Stall.best_seat_for(self, place: Place) -> Seat {
  claim succeeds
    == (@kitchen.places[place]?.stage is some(:fried(_))
      and any seated in @queue.seats { seated is not none })
  claim if succeeds {
    @kitchen.places[place]?.stage is some(:fried(bread))
      and @queue.seats[result] is some(chosen)
      and every seated in @queue.seats {
        if seated is some(other) {
          judge(other.dish, bread).stars <= judge(chosen.dish, bread).stars
        }
      }
  }

  bread = @kitchen.bread_at(place)
  best = @queue.seats
      .filter_map(seated => seated)
      .max_by(customer => (judge(customer.dish, bread).stars, -customer.patience_left))
    else fail Refusal.no_customer
  @queue.seats.find(best) else panic("the best customer has a seat")
}

pub fn Stall.bills(self) -> Int { @servings.sum(serving => serving.verdict.pay) }
pub fn Stall.tips(self) -> Int { @servings.sum(serving => serving.tip()) }
pub fn Stall.takings(self) -> Int { @bills() + @tips() }
