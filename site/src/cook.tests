// A cook for the page tests, who works in the stage's own units.
import math { tau }
import test_tabs { BrowserTab, TestColor, css, open_blank_tab, role, wait }
import ./day { Day }
import ./layout { Layout, tall, wide }
import ./vector { Vector }
import ./verdict { Dish }

pub data Cook { tab: BrowserTab, layout: Layout }

pub fn stage() -> Text { role(:img, "The stall") }

pub fn welcomed() -> Cook {
  tab = open_blank_tab()
  tab.resize(1280, 800)
  tab.set_frame_rate(5)
  tab.visit("/")
  Cook { tab, layout: wide }
}

pub fn welcomed_by_touch(width: Int, height: Int) -> Cook {
  tab = open_blank_tab()
  tab.add_touch_screen()
  tab.resize(width, height)
  tab.set_frame_rate(5)
  tab.visit("/")
  Cook { tab, layout: if width < height { tall } else { wide } }
}

pub fn start(mode: Str) -> Cook {
  cook = welcomed()
  cook.tab.click(mode)
  wait(300ms)
  cook
}

pub fn start_on_phone(buttons: [Str] = ["Morning rush"]) -> Cook {
  cook = welcomed_by_touch(360, 700)
  for button in buttons { cook.tab.tap(button) }
  cook
}

// The least that passes each morning of the week.
pub const targets: List<Int> = [600, 1000, 1300, 1900, 2700]

// A week as the browser keeps it. This doesn't use the game's own encoder, so that a change to the
// format fails a test.
pub fn week_text(passed: [Int], best_total: Int = 0) -> Text {
  "\{\"passed\":[{passed.map(takings => "{takings}").join(",")}],\"best_total\":{best_total}}"
}

// The page hears of this as it would of another tab's save, unless `is_heard` is false.
pub fn Cook.save_week(self, passed: [Int], best_total: Int = 0, is_heard: Bool = true) {
  @tab.store(:local, "week", week_text(passed, best_total: best_total), is_heard: is_heard)
}

pub fn Cook.saved_week(self) -> Text? { @tab.stored(:local, "week") }

// Opens the stall on a morning of the week, after each one before it has just made its target.
pub fn start_morning(day: Day) -> Cook {
  cook = welcomed()
  cook.save_week(targets[..Int(day)])
  for button in ["The week", "Open the stall"] { cook.tab.click(button) }
  wait(300ms)
  cook
}

// Every frame is really drawn, so a long test is much quicker in a small window.
pub fn Cook.shrink_window(self) { @tab.resize(500, 400) }

// Lets a long time pass, in as few frames as keep the stall's clock running at its full speed.
pub fn Cook.hurry(self, time: Duration) {
  @shrink_window()
  @tab.set_frame_rate(4)
  wait(time)
}

// Presses each of these keys in turn, as in "d g shift+tab".
pub fn Cook.keys(self, keys: Str) {
  for key in keys.words() { @tab.press(key) }
}

// Pulls each of the four sides of the selected sheet once.
pub fn Cook.pull_by_keys(self, hold: Duration = 600ms) {
  for arrow in ["left", "up", "right", "down"] {
    @tab.key_down(arrow)
    wait(hold)
    @tab.key_up(arrow)
  }
}

// Puts the selected piece on the griddle, and fries each side for this long.
pub fn Cook.fry_by_keys(self, each_side: Duration) {
  for key in ["g", "t"] {
    @keys(key)
    wait(each_side)
  }
}

// Stretches and folds a sheet for each dish, by the keys, on the first trays. It takes about 30 s.
pub fn Cook.prepare(self, dishes: [Dish]) {
  for round in 0..3 {
    if round > 0 { wait(2.4s * (4 - dishes.size)) }
    for tray in 1..=dishes.size {
      @keys(if round == 0 { "{tray} d" } else { "{tray} o" })
      @pull_by_keys()
    }
  }

  for tray, dish in dishes {
    @keys("{tray + 1} o f f f f")
    if dish == :canai { @keys("f right right right f") }
    if dish == :berlapis { @keys("f up f f f") }
  }
}

// Fries what has been prepared, two at a time, and serves each to whoever it suits.
pub fn Cook.fry_and_serve(self, dishes: [Dish]) {
  for first in 0..dishes.size by 2 {
    pair = dishes[first..min(first + 2, dishes.size)]
    for i in 0..pair.size { @keys("{first + i + 1} g") }
    for second in 1..=2 * (pair.map(dish => dish.shade.from + 1).max() else 0) {
      wait(1s)
      for i, dish in pair {
        if second == dish.shade.from + 1 { @keys("{5 + i} t") }
        if second == 2 * (dish.shade.from + 1) { @keys("{5 + i} s escape") }
      }
    }
  }
}

pub fn Cook.make_and_serve(self, dishes: [Dish]) {
  @prepare(dishes)
  @fry_and_serve(dishes)
}

// Fries a round that was never stretched or folded, in 10 s, and serves it to whoever it suits.
pub fn Cook.serve_flat_bread(self) {
  @keys("d")
  @fry_by_keys(5s)
  @keys("s")
}

// The last of these is left on show.
pub fn Cook.serve_flat_breads(self, count: Int) {
  for served in 0..count {
    if served > 0 { @keys("escape") }
    @serve_flat_bread()
  }
}

pub fn Cook.serve_raw_breads(self, count: Int) {
  for _ in 0..count {
    wait(600ms)
    @keys("d g s escape")
  }

  wait(600ms)
}

pub fn Cook.text(self, selector: Str) -> Text { @tab.texts(css(selector)).join(" | ") }

pub fn Cook.on(self, place: Int, x: F64 = 0.0, y: F64 = 0.0) -> Vector {
  @layout.places[place] + Vector { x, y }
}

pub fn Cook.on_screen(self, position: Vector) -> Vector {
  position * (@tab.bounding_box(stage()).width / @layout.width)
}

// How many of the stage's units a pixel is.
pub fn Cook.pixel(self) -> F64 { @layout.width / @tab.bounding_box(stage()).width }

pub fn Cook.point(self, position: Vector) {
  at = @on_screen(position)
  @tab.point_at(stage(), at.x, at.y)
}

pub fn Cook.tap(self, position: Vector) {
  @point(position)
  @tab.pointer_down()
  @tab.pointer_up()
}

// Presses and drags, but doesn't let go.
pub fn Cook.grab(self, from: Vector, to: Vector) {
  @point(from)
  @tab.pointer_down()
  @point(to)
}

pub fn Cook.drag(self, from: Vector, to: Vector, hold: Duration = 0s) {
  @grab(from, to)
  wait(hold)
  @tab.pointer_up()
}

// Puts a finger down, and leaves it there.
pub fn Cook.touch(self, position: Vector, finger: Int = 1) {
  at = @on_screen(position)
  @tab.finger_down(stage(), at.x, at.y, finger: finger)
}

pub fn Cook.slide(self, position: Vector, finger: Int = 1) {
  at = @on_screen(position)
  @tab.finger_move(stage(), at.x, at.y, finger: finger)
}

pub fn Cook.swipe(self, from: Vector, to: Vector) {
  @touch(from)
  @slide(to)
  @tab.finger_up()
}

// Pulls five sides of a sheet whose radius is about this, after 0, 1 or 2 earlier rounds.
pub fn Cook.go_round(self, place: Int, round: Int) {
  radius = [46.0, 62.0, 84.0][round]
  for side in 0..5 {
    toward = Vector.polar((F64(side) + F64(round) / 2.0) * tau / 5.0, 1.0)
    @drag(@on(place) + toward * radius, @on(place) + toward * (radius * 1.45 + 22.0), hold: 400ms)
  }
}

pub fn Cook.label(self, place: Int) -> Text { @text("#place-{place}") }

pub fn Cook.stretch(self, place: Int) {
  for round in 0..3 {
    @go_round(place, round)
    wait(7s)
  }
}

// Two folds in half, which make four layers of a sheet of this radius.
pub fn Cook.fold_in_quarters(self, place: Int, radius: F64) {
  @drag(@on(place, x: -radius), @on(place, x: radius))
  @drag(@on(place, x: 12, y: -radius), @on(place, x: 12, y: radius))
}

pub fn Cook.seat(self, seat: Int) -> Vector {
  Vector { x: (F64(seat) + 0.5) * @layout.seat_width(), y: 110.0 }
}

// Carries the piece on a tray to the griddle, and fries each side for this long.
pub fn Cook.fry(self, from: Vector, each_side: Duration) {
  @drag(from, @on(4))
  wait(each_side)
  @tap(@on(4))
  wait(each_side)
}

// The color of the moving picture at a point of a place. The scenery is on another canvas.
pub fn Cook.color(self, place: Int, x: F64, y: F64) -> TestColor {
  at = @on_screen(@on(place, x: x, y: y))
  @tab.color_at(stage(), at.x, at.y)
}

pub fn Cook.opacity(self, place: Int, x: F64, y: F64) -> Int { @color(place, x, y).a }

pub const too_few = TestColor { r: 247, g: 179, b: 155, a: 255 }
pub const as_ordered = TestColor { r: 169, g: 224, b: 138, a: 255 }
pub const too_many = TestColor { r: 195, g: 174, b: 240, a: 255 }

// The picture of a served bread is 720 units wide.
fn plate() -> Text { css(".tasting figure canvas") }

pub fn Cook.plate_color(self, x: F64, y: F64) -> TestColor {
  scale = @tab.bounding_box(plate()).width / 720.0
  @tab.color_at(plate(), x * scale, y * scale)
}

// How many pale bands a line down the torn face crosses. The two crusts aren't pale.
pub fn Cook.inner_layers_shown(self, x: F64) -> Int {
  scale = @tab.bounding_box(plate()).width / 720.0
  var bands = 0, was_pale = false

  // There are three pixels to two units.
  for row in 366..543 {
    is_pale = @tab.color_at(plate(), x * scale, (F64(row) + 0.5) / 1.5 * scale).b > 195
    if is_pale and not was_pale { bands += 1 }
    was_pale = is_pale
  }

  bands
}
