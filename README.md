# Let the Dough Rest

This is a game in which you run a stall that sells roti canai, a Malaysian flatbread that is stretched
until you can see through it, and then folded and fried. Each sheet of dough stretches only a little
before it has to relax, so you keep several on the go for a queue of regulars. Every bread that you
serve is torn open, to show the layers that your folds really made.

It is a web page written in Stet, and drawn on a 2D canvas. You can play with a mouse, a touch screen
or the keys. To start it, you need Stet and Node 22.15 or later. Run this in the project's folder, and
open http://127.0.0.1:8080.

    stet run --watch

## Your first five-star bread

Choose "Practice", where nobody is in a hurry. The first customer always wants a roti lembut, which
has 3 to 5 layers and is fried pale.

1. **Tap a tray** for a round of dough.
2. **Drag its edge outward,** on every side. It blushes as it strains, and red is about to tear.
3. **Let it rest** while the gold ring runs down, and then pull it again. After about three rounds of
   pulls, its label says "Thin enough".
4. **Oil it** by tapping the bowl or dragging from it.
5. **Drag an edge inward to fold it** in half, and then fold it in half the other way. The label says
   how many layers each fold will make.
6. **Drag it by its middle to the griddle.** When the label says "under pale", tap it to flip it.
7. When both sides are pale, **drag it to the customer.**

Here is the same bread by the keys, from the start of a practice. The menu, on M, lists every key.

| Press | Then wait | The label then begins |
|-|-|-|
| D | | Ready to pull · 2.20 mm |
| ←, ↑, → and ↓ in turn, holding each for a second | 8 seconds | Ready to pull |
| O, and the four arrows again | 8 seconds | Ready to pull |
| O, and the four arrows again | 8 seconds | Thin enough |
| O, and then F four times, which aims and makes two folds | | Folded · 4 layers |
| G | 6 seconds | Top raw · under pale |
| T | 6 seconds | Top pale · under pale |

Now press S. The bread is torn open, and the customer gives it five stars and pays RM 1.50.

## The rules

The stall's clock moves in ticks, 50 to a second. Distances on the counter are in units, each of which
stands for 2 mm.

### Dough

- A sheet is 288 patches, each with its own dough, area and strain. Its thickness is the average of
  the patches that aren't torn, and 0.50 mm is thin enough. Its label gives the thickness that it will
  keep once it has sprung back, while the picture shows it as it is.
- The dough slips from your fingers just after it tears, so one yank makes a hole and not a ruin. A
  torn patch's dough is drawn as a lip round its hole, and is in no layer.
- Dry dough tears sooner, and fries leathery. "Needs oil" gives eight seconds' warning on any morning,
  and one oiling revives even the driest dough.
- A flat sheet finishes springing back as it is folded or fried, in no time on the stall's clock. A
  folded piece doesn't relax, but it goes on drying.

### Folds

- A crease runs straight or at 45 degrees, which keeps the count of layers exact. Two folds in half
  make 4 layers, thirds both ways make about 7, and one more half doubles either.
- A sheet takes five folds, and they can be undone until it is fried. A fold is refused if it catches
  only a sliver, would leave a rope that is all creases, or would land well off the tray.
- A label's layers leave out the bites that have fewest and most, but take in at least 72% of them.

### Stars and pay

- A bite is a point of a bread at which the customer counts its layers. Layers earn the stars: one,
  and one more for each 18% of bites that have as many as were ordered.
- Thick layers, the wrong shade and dry dough take stars away, down to one, and the bill says so if
  they would have left less. A bread with a raw or burnt side gets none.
- The customer pays a fifth of the price for each star, and mentions the worst fault. If that is
  thickness or layers, and cost just one star, they say that it was close, and what to change.
- The bites are a sample of one point in 17, since every point would be 17 times the work for each
  fold's label. So about one verdict in a hundred on a stretched sheet is a star off. A hole through
  every layer is never bitten, and doesn't count against the bread.

### Practice, the rush and the week

Practice has no clock. The morning rush has ten customers, who each wait two minutes. The week is five
mornings, which grow busy enough to need several sheets on the go. You can reach it from the welcome
card, or from the menu.

Each of the week's mornings begins with a card and an empty stall. Its clock starts on the first tick
after that card, as its first customer sits down, and customers arrive and wait as in the rush. In the
table, L, C, G and B are the dishes lembut, canai, garing and berlapis, and 2L is one customer who
wants two lembut.

| Morning | Orders, in turn | Seconds apart | Target | What is different |
|-|-|-|-|-|
| Monday | L, C, L, C, G, C | 25 | RM 6.00 | |
| Tuesday | 2L, C, 2C, G, 2L, B | 30 | RM 10.00 | Families begin to come. |
| Wednesday | C, 2L, B, 2C, 2L, G, C | 25 | RM 13.00 | Low gas puts out the griddle's second place. |
| Thursday | 2C, G, 2L, 2B, C, 2G, 2C | 25 | RM 19.00 | Heat dries dough twice as fast. |
| Friday | 3L, 2C, G, 3C, 2B, 2G, 3C, 2B | 25 | RM 27.00 | There is a crowd. |

- A family orders more than one bread, and only a family's order says how many are to come. Each is
  served, judged and paid for on its own, and a raw or burnt one counts toward the order too. The
  customer stays until the last, with no more patience than before. If they give up, what they paid
  stays paid.
- A customer tips RM 0.50 a bread, with their last, if every one got five stars and the last came
  within 60 seconds of their sitting down. Nobody tips in practice or the rush.
- A morning ends when its last customer leaves. It is passed if its bills and tips reach the target,
  and any other try counts for nothing. After Friday, the next week starts on Monday.
- You can start the week over from the welcome card, or from a morning's opening card. It asks first.

### Making another

In any mode, the card of a bread that gets fewer than five stars has a second button, "Make another".
"Back to the stall" has the focus, and both it and Escape keep the sale.

- The bread is taken back, and is gone for good. It doesn't count toward the order or the rush's
  "Served", and the closing card leaves it out.
- Its price is given back, but what the customer paid for earlier breads stays paid.
- The customer waits again, in the same seat and with the patience that they had. They won't tip.
- A customer allows this once in a visit, however many breads they ordered. A regular who comes again
  in practice is on a new visit.
- The button is only on the card that opens as the bread is served, and not on the closing card.

### What is saved

- The browser keeps the rush's best takings, the week's passed mornings and the best total of a
  finished week. Starting over keeps that total, and the week never touches the rush's best.
- A reload, or one of the menu's "New" buttons, ends a morning without asking, and loses only that
  morning.
- A morning is saved as soon as it ends, so a reload at its last bread's card keeps that sale. "Make
  another" on that card puts the saved week or the rush's best back as it was, and the morning is
  counted when it ends again.
- A finished week is kept until its card has been shown, so a reload after Friday's last sale doesn't
  skip that card. Its total counts toward the best at once.

### Several tabs

- Tabs share all that is saved. If another tab has passed the same morning meanwhile, or started the
  week over so that it is no longer next, this tab's morning isn't counted, and its card says so.
- If another tab ends a morning or opens the week while a morning's last bread is on show, that sale
  stands. Its card stops offering "Make another", and says why.
- Any rush or morning of the week counts as such an ending, even one that falls short or isn't counted.
  A tab opens the week by showing a morning's opening card or the finished week's. The welcome card
  and practice do neither.

### Presses and drags

- A pull starts on the dough, or at most 30 units beyond where its edge is as the drag begins. From
  further out it pulls nothing, and a notice says so. A fold can start anywhere on the tray. Either
  begins once the press has moved 9 units.
- On a bread, an empty tray, the tub or the oil, a press that stays within 10 pixels of where it landed
  is a tap, even if it slides off the edge.
- For half a second after a card's button is clicked or tapped, a press that lands within 10 pixels of
  that spot does nothing at the stall, and doesn't answer "Start the week over?". One that is ignored
  on that question's button starts the half second again. Other cards, a press elsewhere and the keys
  work at once.
- A card can be zoomed by a pinch. If the stall then opens zoomed in, it says so, and fingers only
  move the view until it is pinched back to its normal size. The clock runs meanwhile, and a mouse and
  the keys still work. At its normal size, the stall ignores a second finger.

### Screens and pictures

- The stall waits while a bread is shown torn open. Its layers are drawn much taller than life, and
  their ripples are decoration, but their number, ends and thicknesses come from the bread.
- On a phone that is held sideways, the header and the advice stand beside the stall, and a family's
  breads to come take the place of its name. The labels and orders are in type of 11 pixels at 800 by
  390, and 10 at 740 by 360. Below that they shrink, so as not to overlap. The welcome and closing
  cards are set tighter there, and the closing card's breads are smaller.
- When the browser resets its graphics, each picture is drawn again as soon as it has them back, and a
  served bread is drawn already open. The clock doesn't stop, and the hand keeps what it holds.

## Known limits

- Stet's pages are experimental. This one has been tried only in Chromium, and touch was emulated.
- On a small screen, some cards are cut off until you scroll them. With a touch screen, the buttons
  cover the end of a poor roti berlapis's bill at 390 by 800, and a line or more of any long bill at
  390 by 664 and at 740 by 360. At 844 by 340, the welcome card's fourth step is cut off once there
  is a week's progress to show.
- A fold that is dragged past the tray's rim becomes a carry. The piece goes wherever you let go, with
  no new fold, and on the griddle it is fried for good.
- Type is tiny in a nearly square window. The labels are 8 pixels at 683 by 657, and 5 at 412 by 450.
- The keys need a Latin layout. With a Russian one the letters do nothing, and with a French one the
  digits need Shift.
- Forced colors hide the patience bars, and the colors of the labels, of an order's shade and of the
  torn face's key.
- A browser has no lock on what it keeps, so two tabs that save within a few milliseconds of each
  other may not hear of it in time.

## What is proved, and what is only tested

The proofs are about the stall's rules, and they don't rule out a crash. The page round those rules is
only tested: what a gesture or a key means, the clock, every word and sum that you read, the pictures,
the layout, and what the browser keeps.

**These things are proved of the dough.**
- Each patch always has the dough that it began with, so a wider patch is always thinner.
- A whole patch tears exactly when it is widened and its own strain is then past the limit, which falls
  from 220% to 120% as the dough dries. Only the sheet that is being pulled can widen or tear. Nothing
  mends a tear, and each torn patch makes one hole.
- At each tick, all dough dries until it can get no drier, and every flat sheet that isn't held rests.
  Its strain eases, and it springs back exactly where that is more than the counter holds.
- A sheet that is folded or fried at once is as thick as if the cook had waited, and any refusal goes
  by that settled sheet.

It is only tested how a pull spreads, how fast dough relaxes, how the thickness is averaged, where the
outline and the holes lie, and that folding and unfolding is no way to rest a sheet. The outline holds
its dough to within 2%, and thinner dough is drawn clearer.

**These things are proved of the layers.**
- Each point, in whole units, has one layer for each point of dough that the folds carry there, and no
  others. Each bite, and each column of the torn face, has that many.
- Within a bread's bounds, there is a bite at just those points of an even grid that have dough and
  aren't on a crease. The torn face has a column, in order, for all of the dough on its line that is
  within the bounds and off the creases. A bread that has a bite has a face.
- The layers earn their stars as the rules say, and nothing else adds to them. The pay follows from
  the stars, and is nothing just when a side is raw or burnt.
- The figures behind the labels agree with the customers. A sheet that is thin enough loses no star for
  thickness, and a range of layers that is within an order's earns all five.

It is only tested which folds are allowed, that they leave a bite and stay in view, how thick each layer
is, how thin is enough, and what each fault costs. A plain model that folds every point checks the
bounds, the order of the layers, and that the tear runs through the middle. In one trial of 1,500
foldings each, the bites' share was within 4 points of that model's for a stretched sheet, and 13 for a
round that was never stretched.

**These things are proved of the moves.**
- A piece stays the same dough from the tray to the customer. Unfolding gives back the settled sheet
  that was folded, oil changes only its dryness, and the griddle browns only the side that is down.
- A move touches only the piece that it names, and a refused one changes nothing. A piece is never put
  on another or left in two places, and it leaves only if it is sold or scrapped.
- Any piece may go to any free place that has its gas, except that the griddle refuses dough that is
  too wide. Any bread may go to anyone who is waiting, and the S key's choice is a customer who would
  give it the most stars.
- A morning starts with no dough out. The heat, which doubles the drying, is Thursday's alone, and the
  low gas is Wednesday's.

**These things are proved of the customers.**
- Those who are waiting, have had their order or have given up add up to all who have come. Nobody is in
  two seats, or changes seat or order.
- Nobody keeps more breads than they ordered, or gains patience from one.
- A customer tips at most once and only in the week, by the amount in the rules. That needs five stars
  for every bread, and at least half of their patience to be left.
- A bread can be taken back just when its stars and its customer's visit allow, and never after the next
  tick. That leaves the stall as it was before the sale, except as "Making another" says.

It is only tested what customers order, when they come and give up, that the week's are ready to tip,
and that patience keeps step with the stall's clock.

**These things are proved of the money.**
- A morning's takings are the pay and the tip of each bread that was served and kept.
- The week adds a morning exactly when it has ended, is next and has reached its target. Opening an
  unfinished week loses no morning.
- Only Friday's passing raises the best total, and only a rush raises the rush's best. Each becomes the
  larger of itself and what was taken. Opening the week or starting it over changes neither.
- A morning's ending can be undone exactly when the records are still as it left them, and that puts
  the week and both bests back. Ending a morning, opening the week and starting it over each change the
  records.

It is only tested what the targets are, when a morning ends, and that the page then hands it to the
week, saves it once and hears of other tabs. One test tries every order of five endings, openings, fresh
starts and refunds, and finds no trace of a refunded sale.

It is also proved that the game asks for no sound while the sound is off. Which sounds it asks for is
only tested, and no test can hear them. A zoomed stall, a mouse's other buttons, a lost focus and a
reset of the graphics are tested by the scripts in test/, which don't time the redrawing.

## The code

    stet test           # runs the tests, of which the page's need Chromium
    stet test --scripts # also runs the scripts in test/, which need Python 3
    stet prove          # proves the claims
    stet release        # writes the site to site/dist

The page is all in site/src, and AGENTS.md says where a new test goes.

| Part | Files |
|-|-|
| The dough's rules | patch, sheet, pull, shape, crease, parcel, section, vector |
| The stall's rules | bread, verdict, kitchen, queue, stall, moves, day, week, records, ticks |
| What a gesture means | layout, hand, aim |
| Words | status, coach, review |
| The page's state | game, grip, saving, viewport, showpiece |
| Input | pointer, keys, second_press |
| Notices and sounds | feedback, sounds |
| Views | app, stage, menus, week_cards, closing_card, tasting |
| Pictures | scenery, scene, people, sprites, dough_picture, parcel_picture, crumb, torn_picture, plate, layer_map, paint |

Of Stet's parts, it uses the look, icons, dialog and shortcuts. It leaves out extra/gestures, which
pans and zooms where this page has to know what was grabbed, and toasts, which would cover the
griddle, so notices take the place of the line of advice. The sums on the week's cards are short lists
of a name and an amount, like the bill, with nothing to sort, so they don't use extra/data_table.
