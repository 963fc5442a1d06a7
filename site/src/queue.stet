// The customers' side of the stall: who arrives when, and how long they will wait.
import random
import ./day { Day }
import ./ticks
import ./verdict { Dish, Stars }

pub const seat_count = 4
pub type Seat = Int where 0 <= it < seat_count

// In practice, nobody is in a hurry, and there is always one more customer.
pub type Mode = practice | rush | week(Day)

pub type Regular = aminah | lim | kumar | siti | raju | mei | hafiz | devi | wong | zul

pub table name_of(regular: Regular) -> Str {
  :aminah => "Makcik Aminah"
  :lim    => "Uncle Lim"
  :kumar  => "Kumar"
  :siti   => "Siti"
  :raju   => "Uncle Raju"
  :mei    => "Mei Ling"
  :hafiz  => "Hafiz"
  :devi   => "Aunty Devi"
  :wong   => "Aunty Wong"
  :zul    => "Pakcik Zul"
}

pub const patience = 120 * ticks.per_second

// A tip is this many sen for each bread, and is for an order that takes no longer than this.
const tip_per_bread = 50
const tipping_time = 60 * ticks.per_second

pub data Customer {
  who: Regular,
  dish: Dish,
  // How many came before them this morning. That tells apart a regular's visits in practice.
  number: Int = 0,
  ordered: Int = 1,
  served: Int = 0,
  patience_left: Int = patience,
  // Only the week's customers come ready to tip, and any bread short of five stars ends that.
  is_ready_to_tip: Bool = false,
  // A customer lets the cook take one bread back in a visit.
  has_given_back: Bool = false,
}

pub fn Customer.still_to_come(self) -> Int { @ordered - @served }

pub fn Customer.can_still_tip(self) -> Bool {
  @is_ready_to_tip and patience - @patience_left <= tipping_time
}

// The tip that comes with this customer's next bread, if it gets this many stars.
pub fn Customer.tip_for(self, stars: Stars) -> Int {
  if @can_still_tip() and stars == 5 and @still_to_come() == 1 {
    tip_per_bread * @ordered
  } else {
    0
  }
}

// The seconds before each customer of the rush. They come faster than one sheet at a time can feed.
const rush_gaps = [0, 12, 26, 26, 24, 22, 22, 20, 18, 16]
pub const rush_size = 10

// The rush's orders begin with the easiest, and the rest are shuffled. Practice goes round and
// round the same ten.
const first_dishes: List<Dish> = [:lembut, :canai]

const later_dishes: List<Dish> = [
  :canai, :canai, :lembut, :garing, :garing, :berlapis, :berlapis, :canai,
]

pub type Queue {
  pub readonly mode: Mode,
  pub readonly seats: List<Customer?>,
  pub readonly arrived: Int = 0,
  pub readonly gave_up: Int = 0,
  lineup: List<Customer>,
  turn: Int = 0,
  since_arrival: Int = 0,
}
  claim @seats.size == seat_count
  // Nobody is in two seats.
  claim every seat in 0..seat_count {
    every other in 0..seat {
      @seats[seat] is none
        or (@seats[seat]?.who != @seats[other]?.who
          and @seats[seat]?.number != @seats[other]?.number)
    }
  }
  // Whoever is waiting still has a bread to come. Only the week has families and tips.
  claim every seated in @seats {
    if seated is some(customer) {
      customer.number < @arrived and customer.served < customer.ordered and customer.suits(@mode)
    }
  }
  claim every customer in @lineup {
    customer.served == 0
      and customer.ordered > 0
      and customer.patience_left == patience
      and not customer.has_given_back
      and customer.suits(@mode)
  }
  // Nobody who has given a bread back will tip.
  claim every seated in @seats {
    if seated is some(customer) and customer.has_given_back { not customer.is_ready_to_tip }
  }

pub spec fn Customer.suits(self, mode: Mode) -> Bool {
  mode is :week(_) or (@ordered == 1 and not @is_ready_to_tip)
}

pub spec fn Queue.differs_only_at(self, before: Queue, seat: Seat) -> Bool {
  (@mode, @arrived, @gave_up) == (before.mode, before.arrived, before.gave_up)
    and (@lineup, @turn, @since_arrival) == (before.lineup, before.turn, before.since_arrival)
    and every other, seated in @seats { other == seat or seated == before.seats[other] }
}

pub fn Queue.new(mode: Mode, seed: Int) -> Queue {
  claim result.arrived == 0 and result.gave_up == 0 and result.waiting() == 0

  var rng = random.new(seed)
  var regulars = Regular.all.map(who => who)
  rng.shuffle(edit regulars)
  lineup = if mode is :week(day) {
    orders = day.orders()
    List.filled_by(orders.size, i => Customer {
      who: regulars[i],
      dish: orders[i].1,
      ordered: orders[i].0,
      is_ready_to_tip: true,
    })
  } else {
    var dishes = copy later_dishes
    rng.shuffle(edit dishes)
    dishes = first_dishes + dishes
    List.filled_by(rush_size, i => Customer { who: regulars[i], dish: dishes[i] })
  }

  Queue { mode, seats: List.filled(seat_count, none), lineup }
}

pub fn Queue.waiting(self) -> Int { @seats.count(seat => seat is not none) }

pub fn Queue.is_over(self) -> Bool {
  @mode != :practice and @arrived == @lineup.size and @waiting() == 0
}

// Whoever is in this seat gets one bread, and leaves if that was their last.
pub fn Queue.hand_over(edit self, seat: Seat, stars: Stars) {
  edit customer = @seats[seat] else panic("a bread is handed to someone who is waiting")
  customer.served += 1
  if stars < 5 { customer.is_ready_to_tip = false }
  if customer.still_to_come() == 0 { @seats[seat] = none }
}

// Whether this customer has come, has a bread to come, and isn't in any other seat.
pub spec fn Queue.can_seat(self, seat: Seat, customer: Customer) -> Bool {
  customer.number < @arrived
    and customer.served < customer.ordered
    and customer.suits(@mode)
    and every other in 0..seat_count {
      other == seat
        or (@seats[other]?.who != customer.who and @seats[other]?.number != customer.number)
    }
}

// Undoes `hand_over`, given the customer as they were before it. That costs the cook their tip.
pub fn Queue.take_back(edit self, seat: Seat, customer: Customer) {
  proved require @can_seat(seat, customer)

  @seats[seat] = Customer { ..customer, is_ready_to_tip: false, has_given_back: true }
}

pub fn Queue.tick(edit self) {
  // Nobody changes seat or order, or leaves while they still have patience, of which each tick
  // takes one. Anyone else who is there has just sat down, with all of theirs.
  claim every seat, seated in old @seats {
    if seated is some(was) and (@mode == :practice or was.patience_left > 1) {
      spec worn = if @mode == :practice { 0 } else { 1 }
      @seats[seat] == Customer { ..was, patience_left: was.patience_left - worn }
    } else if @seats[seat] is some(new) {
      new.number == old @arrived
        and new.served == 0
        and new.patience_left == 120 * 50
        and not new.has_given_back
    }
  }

  if @mode != :practice { @wear_patience() }
  @since_arrival += 1
  if not @is_someone_due() { return }
  seat = @seats.find_where(customer => customer is none) else return
  next = @lineup[@turn % @lineup.size]
  @turn += 1

  // In practice the regulars come round again, and one who is still waiting misses that turn.
  if @seats.any(seated => seated?.who == next.who) { return }
  @seats[seat] = Customer { ..next, number: @arrived }
  @arrived += 1
  @since_arrival = 0
}

fn Queue.wear_patience(edit self) {
  claim @waiting() + @gave_up == old (@waiting() + @gave_up)

  for seat in 0..seat_count {
    edit customer = @seats[seat] else continue
    customer.patience_left -= 1
    if customer.patience_left <= 0 {
      @seats[seat] = none
      @gave_up += 1
    }
  }
}

// A cook who has served everyone isn't left idle.
fn Queue.is_someone_due(self) -> Bool {
  if @mode == :practice {
    return @waiting() < if @arrived == @waiting() { 1 } else { 3 }
  }

  if @arrived >= @lineup.size { return false }
  gap = if @mode is :week(day) { day.gap } else { rush_gaps[@arrived] }
  @waiting() == 0 or @since_arrival >= gap * ticks.per_second
}
