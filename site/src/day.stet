// The five mornings of the week.
import ./kitchen { Conditions }
import ./verdict { Dish }

// The gap is the seconds between customers, and the target is in sen.
pub table Day | title: Str  | gap: Int | target: Int | conditions: Conditions {
  monday      | "Monday"    | 25       | 600         | :usual
  tuesday     | "Tuesday"   | 30       | 1000        | :usual
  wednesday   | "Wednesday" | 25       | 1300        | :low_gas
  thursday    | "Thursday"  | 25       | 1900        | :heat
  friday      | "Friday"    | 25       | 2700        | :usual
}

// How many breads each customer wants, and of which dish, in the order that they come.
pub fn Day.orders(self) -> List<(Int, Dish)> {
  match self {
    :monday => [(1, :lembut), (1, :canai), (1, :lembut), (1, :canai), (1, :garing), (1, :canai)]
    :tuesday => [(2, :lembut), (1, :canai), (2, :canai), (1, :garing), (2, :lembut), (1, :berlapis)]
    :wednesday => [
      (1, :canai), (2, :lembut), (1, :berlapis), (2, :canai), (2, :lembut), (1, :garing),
      (1, :canai),
    ]
    :thursday => [
      (2, :canai), (1, :garing), (2, :lembut), (2, :berlapis), (1, :canai), (2, :garing),
      (2, :canai),
    ]
    :friday => [
      (3, :lembut), (2, :canai), (1, :garing), (3, :canai), (2, :berlapis), (2, :garing),
      (3, :canai), (2, :berlapis),
    ]
  }
}
