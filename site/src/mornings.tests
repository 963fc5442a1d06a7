// Mornings that several page tests play, each up to the point where those tests differ.
import test_tabs { wait }
import ./cook { Cook, start, start_morning }

// A flat bread has taken RM 0.30, and eight raw ones nothing. The last customer has just sat
// down, and would pay RM 0.30 for a flat bread too.
pub fn rush_with_one_to_go() -> Cook {
  cook = start("Morning rush")
  cook.tap(cook.on(0))
  cook.fry(cook.on(0), 5s)
  cook.drag(cook.on(4), cook.seat(0))
  cook.tab.click("Back to the stall")
  cook.shrink_window()
  cook.serve_raw_breads(8)
  cook
}

// Three breads get five stars and a tip, and a roti canai gets four. The fifth is raw, and the last
// customer is waiting for the raw bread that is on the griddle.
pub fn monday_with_one_to_go() -> Cook {
  cook = start_morning(:monday)
  cook.shrink_window()
  cook.make_and_serve([:lembut, :canai, :lembut, :canai])
  for keys in ["d g s escape", "d g"] {
    wait(600ms)
    cook.keys(keys)
  }

  cook
}

// What the welcome card says once that Monday has ended with its raw bread.
pub const after_monday = "The week: 1 of 5 mornings passed, for RM 8.10. Tuesday is next."

// Twelve of the eighteen breads have been made with care, which is enough to pass the morning.
pub fn friday_past_its_target() -> Cook {
  cook = start_morning(:friday)
  cook.shrink_window()
  cook.make_and_serve([:lembut, :lembut, :lembut, :canai])
  cook.make_and_serve([:canai, :canai, :canai, :canai])
  cook.make_and_serve([:berlapis, :berlapis, :garing, :garing])
  cook
}
