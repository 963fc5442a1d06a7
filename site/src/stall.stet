// A morning at the stall, in which the kitchen feeds the queue.
import ./bread { Bread }
import ./kitchen { Hold, Kitchen, Place, Refusal }
import ./queue { Customer, Mode, Queue, Seat }
import ./verdict { Verdict, judge }

// The customer is as they were just before this bread came.
pub data Serving { customer: Customer, bread: Bread, verdict: Verdict }

// How many breads the customer still wants once they have had this one.
pub fn Serving.to_come_afterward(self) -> Int { @customer.still_to_come() - 1 }

pub fn Serving.tip(self) -> Int {
  spec waited = 120 * 50 - @customer.patience_left
  spec is_last = @customer.served + 1 == @customer.ordered
  spec is_earned =
    @customer.is_ready_to_tip and @verdict.stars == 5 and is_last and waited <= 60 * 50
  claim result == if is_earned { 50 * @customer.ordered } else { 0 }

  @customer.tip_for(@verdict.stars)
}

// The customer leaves if this bread was their last, and otherwise keeps the patience that they had.
pub spec fn Serving.customer_after(self) -> Customer? {
  if @customer.served + 1 == @customer.ordered { return none }
  Customer {
    ..@customer,
    served: @customer.served + 1,
    is_ready_to_tip: @customer.is_ready_to_tip and @verdict.stars == 5,
  }
}

// What a customer has really had, whatever their own count says.
spec fn breads_for(servings: [Serving], number: Int) -> Int {
  servings.count(serving => serving.customer.number == number)
}

spec fn perfect_breads_for(servings: [Serving], number: Int) -> Int {
  servings.count(serving => serving.customer.number == number and serving.verdict.stars == 5)
}

spec fn tips_from(servings: [Serving], number: Int) -> Int {
  servings.count(serving => serving.customer.number == number and serving.tip() != 0)
}

pub type Stall {
  pub kitchen: Kitchen,
  pub readonly queue: Queue,
  pub readonly servings: List<Serving> = [],
  // The seat that the last bread went to, for as long as that bread can be taken back.
  seat_to_make_good: Seat? = none,
}
  // Everyone who has come is waiting, has had their last bread, or has given up.
  claim @queue.arrived
    == @queue.waiting()
      + @servings.count(serving => serving.to_come_afterward() == 0)
      + @queue.gave_up
  // Each verdict is that of the bread that was served, against the order of whoever got it.
  claim every serving in @servings {
    serving.verdict == judge(serving.customer.dish, serving.bread)
  }
  // Nobody is served, and so billed for, more breads than they ordered.
  claim every serving in @servings {
    serving.customer.number < @queue.arrived
      and breads_for(@servings, serving.customer.number) <= serving.customer.ordered
  }
  // Nobody tips twice, outside the week, or without a five-star bread for each that they ordered.
  claim every serving in @servings {
    if serving.tip() != 0 {
      @queue.mode is :week(_)
        and tips_from(@servings, serving.customer.number) == 1
        and perfect_breads_for(@servings, serving.customer.number) == serving.customer.ordered
    }
  }
  // A waiting customer's order agrees with what they have had, and they haven't tipped yet.
  claim every seated in @queue.seats {
    if seated is some(customer) {
      customer.served == breads_for(@servings, customer.number)
        and (not customer.is_ready_to_tip
          or customer.served == perfect_breads_for(@servings, customer.number))
        and every serving in @servings {
          if serving.customer.number == customer.number {
            serving.customer.ordered == customer.ordered and serving.tip() == 0
          }
        }
    }
  }
  // While a bread can be taken back, its customer is just as that sale left them.
  claim if @seat_to_make_good is some(seat) {
    @servings.last() is some(sale)
      and sale.verdict.stars < 5
      and not sale.customer.has_given_back
      and @queue.can_seat(seat, sale.customer)
      and @queue.seats[seat] == sale.customer_after()
      and breads_for(@servings, sale.customer.number) == sale.customer.served + 1
      and every serving in @servings {
        if serving.customer.number == sale.customer.number {
          serving.customer.ordered == sale.customer.ordered and serving.tip() == 0
        }
      }
  }

pub fn Stall.new(mode: Mode, seed: Int) -> Stall {
  claim result.servings.is_empty() and every piece in result.kitchen.places { piece is none }
  claim (result.kitchen.conditions == :low_gas) == (mode == :week(:wednesday))
  claim (result.kitchen.conditions == :heat) == (mode == :week(:thursday))

  conditions = if mode is :week(day) { day.conditions } else { :usual }
  Stall { kitchen: Kitchen(seed, conditions: conditions), queue: Queue(mode, seed) }
}

pub fn Stall.tick(edit self, hold: Hold?) {
  claim @kitchen.has_ticked_from(old @kitchen, hold) and identical(@servings, old @servings)
  claim not @can_take_back()

  // No dough gets wider, tears or mends by itself, and the hand can't mend it either.
  claim every place, piece in @kitchen.places {
    if piece?.sheet() is some(sheet) and (old @kitchen).places[place]?.sheet() is some(was) {
      spec is_pulled = hold?.place == place and hold?.pulling_to is not none
      every index, patch in sheet.patches {
        spec before = was.patches[index]
        if is_pulled {
          patch.is_torn or not before.is_torn
        } else {
          patch.area <= before.area and patch.is_torn == before.is_torn
        }
      }
    }
  }

  @seat_to_make_good = none
  @kitchen.tick(hold)
  @queue.tick()
}

// What a sale does. The bread that lay in this place goes, just as it was, to whoever sat in this
// seat. It leaves the kitchen, so it is sold only once. The customer leaves if it was their last,
// and otherwise stays with the patience that they had. No other piece or customer is touched.
pub spec fn Stall.has_sold(self, before: Stall, place: Place, seat: Seat) -> Bool {
  some(:fried(bread)) = before.kitchen.places[place]?.state else return false
  customer = before.queue.seats[seat] else return false
  serving = @servings.last() else return false
  identical(serving.bread, bread)
    and serving.customer == customer
    and identical(@servings, before.servings + [serving])
    and @kitchen.places[place] is none
    and @kitchen.differs_only_at(before.kitchen, [place])
    and @queue.seats[seat] == serving.customer_after()
    and every other, seated in @queue.seats { other == seat or seated == before.queue.seats[other] }
}

pub fn Stall.serve(edit self, place: Place, seat: Seat) {
  claim succeeds
    == ((old @kitchen).places[place]?.state is some(:fried(_))
      and (old @queue).seats[seat] is not none)
  claim if fails { identical(self, old self) } else { @has_sold(old self, place, seat) }
  claim if succeeds and @servings.last() is some(sale) {
    @can_take_back() == (sale.verdict.stars < 5 and not sale.customer.has_given_back)
  }

  bread = @kitchen.bread_at(place)
  customer = copy @queue.seats[seat] else fail Refusal.no_customer
  verdict = judge(customer.dish, bread)
  @servings.push(Serving { customer, bread, verdict })
  @kitchen.clear(place)
  @queue.hand_over(seat, verdict.stars)
  @seat_to_make_good = if verdict.stars < 5 and not customer.has_given_back { seat } else { none }
}

// A poor bread can be taken back until the clock moves on, or another is served.
pub fn Stall.can_take_back(self) -> Bool { @seat_to_make_good is not none }

// Undoes the last sale, except that its bread doesn't return to the kitchen.
pub fn Stall.take_back(edit self) {
  require @can_take_back()
  claim identical(@kitchen, old @kitchen) and not @can_take_back()
  claim (old @servings).last() is some(sale)
    and identical(@servings + [sale], old @servings)
    and @takings() == old @takings() - sale.verdict.pay

  seat = @seat_to_make_good.take() else panic("there is a bread to take back")
  serving = @servings.pop() else panic("that bread was served")
  @queue.take_back(seat, serving.customer)
}

spec fn Stall.sold_and_taken_back(self, place: Place, seat: Seat) -> Stall? {
  var after = copy self
  after.serve(place, seat) catch _ { return none }
  if not after.can_take_back() { return none }
  after.take_back()
  after
}

// A sale that is taken back leaves the stall as it was before, except that the bread is gone and
// its customer won't tip or give back another. So nobody gains patience, or loses their turn.
pub proof fn taking_back_costs_only_the_bread(before: Stall, place: Place, seat: Seat) {
  claim if before.sold_and_taken_back(place, seat) is some(after) {
    identical(after.servings, before.servings)
      and after.kitchen.places[place] is none
      and after.kitchen.differs_only_at(before.kitchen, [place])
      and before.queue.seats[seat] is some(was)
      and after.queue.seats[seat]
        == Customer { ..was, is_ready_to_tip: false, has_given_back: true }
      and after.queue.differs_only_at(before.queue, seat)
  }
}

// The customer who would like this bread best. Of two who would like it equally, it is the one with
// less patience left.
pub fn Stall.best_seat_for(self, place: Place) -> Seat {
  claim succeeds
    == (@kitchen.places[place]?.state is some(:fried(_))
      and any seated in @queue.seats { seated is not none })
  claim if succeeds {
    @kitchen.places[place]?.state is some(:fried(bread))
      and @queue.seats[result] is some(chosen)
      and every seated in @queue.seats {
        if seated is some(other) {
          judge(other.dish, bread).stars <= judge(chosen.dish, bread).stars
        }
      }
  }

  bread = @kitchen.bread_at(place)
  best = @queue.seats
      .filter_map(seated => seated)
      .max_by(customer => (judge(customer.dish, bread).stars, -customer.patience_left))
    else fail Refusal.no_customer
  @queue.seats.find(best) else panic("the best customer has a seat")
}

pub fn Stall.bills(self) -> Int { @servings.sum(serving => serving.verdict.pay) }
pub fn Stall.tips(self) -> Int { @servings.sum(serving => serving.tip()) }

pub fn Stall.takings(self) -> Int {
  claim result == @servings.sum(serving => serving.verdict.pay + serving.tip())

  @bills() + @tips()
}
