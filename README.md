# Let the Dough Rest

Run a roti canai stall. Each sheet of dough stretches only a little before it has to relax, so you
keep several on the go, between the oil bowl, the griddle and a queue of regulars. Every bread that
you serve is torn open, to show the layers that your folds really made.

It is a web page written in Stet, and drawn on a 2D canvas. Stet's pages are experimental, and this
one has been tried only in Chromium.

    stet run --watch    # serves it at http://127.0.0.1:8080, and needs Node 22.15 or later
    stet test           # runs the tests, of which the page's need Chromium
    stet test --scripts # also pinches the built site and resets its graphics, and needs Python 3
    stet prove          # proves the claims
    stet release        # writes the site to site/dist

## How to play

1. **Tap a tray** for a round of dough.
2. **Drag its edge outward,** on every side. It blushes as it strains, and red is about to tear.
3. **Let it rest** while the gold ring runs down, and pull another meanwhile. About three rounds of
   pulls get it down to 0.50 mm, which is thin enough. Its label gives the thickness that it will keep.
4. **Oil it** by tapping the bowl or dragging from it. Dry dough tears sooner, and fries leathery.
5. **Drag an edge inward to fold it.** The label says how many layers that will make. Two folds in
   half make 4, thirds both ways make about 7, and one more half doubles either.
6. **Drag it to the griddle,** tap it to flip it, and **drag it to a customer.**

Practice has no clock. The morning rush has ten customers who each wait two minutes, and your best
takings are kept in the browser. The week, below, is five mornings with targets to pass. It all works
by touch too, and by the keys that the menu lists.

Layers earn the stars: one, and one more for each 18% of bites that have as many as were ordered.
Thick layers, the wrong shade and dry dough take stars away, down to one, and the bill says so if
they would have left less. A raw or burnt side gets none. The customer pays a fifth of the price for
each star, and mentions the worst fault. If that is thickness or layers, and cost just one star, they
say that it was close, and what to change.

## Making another

The card of a bread that gets fewer than five stars has a second button, "Make another", in practice,
the rush and the week. "Back to the stall" has the focus, and it and Escape keep the sale.

- **The bread is taken back,** and is gone for good. It doesn't count toward the order or the rush's
  "Served", and the closing card leaves it out.
- **Its price is given back.** What the customer paid for earlier breads stays paid.
- **The customer waits again,** in the same seat and with the patience that they had. They won't tip.
- **Once in a visit** is all that a customer allows, however many breads they ordered.
- **Other tabs.** If another tab ends a morning, or opens the week, while a morning's last bread is on
  show, that sale stands. Its card stops offering "Make another", and says why.

## The week

Five mornings grow busy enough to need several sheets on the go. Each begins with a card and an empty
stall, and customers arrive and wait as in the rush. L, C, G and B are lembut, canai, garing and
berlapis, and 2L is one customer who wants two lembut.

| Morning | Orders, in turn | Seconds apart | Target | What is different |
|-|-|-|-|-|
| Monday | L, C, L, C, G, C | 25 | RM 6.00 | |
| Tuesday | 2L, C, 2C, G, 2L, B | 30 | RM 10.00 | Families |
| Wednesday | C, 2L, B, 2C, 2L, G, C | 25 | RM 13.00 | Low gas |
| Thursday | 2C, G, 2L, 2B, C, 2G, 2C | 25 | RM 19.00 | Heat |
| Friday | 3L, 2C, G, 3C, 2B, 2G, 3C, 2B | 25 | RM 27.00 | A crowd |

- **Families.** Each bread is served, judged and paid for on its own, and a raw or burnt one counts
  toward the order too, unless it is taken back. The customer stays until the last, with no more
  patience than before. If they give up, what they paid stays paid.
- **Tips.** A customer tips RM 0.50 a bread, with their last, if every one got five stars and the
  last came within 60 seconds of their sitting down. Nobody tips in practice or the rush.
- **Low gas.** Nothing can be put on the griddle's second place.
- **Heat.** Dough dries twice as fast. "Needs oil" still gives eight seconds' warning.
- **Closing.** A morning ends when its last customer leaves. If its bills and tips reach the target,
  it is passed, and is kept in the browser at once. Any other try counts for nothing. After Friday
  the best total is kept, and the next week starts on Monday.
- **Starting over** asks first, and keeps the best total. The week never touches the rush's best.

## The rules, and how they are checked

A sheet is 288 patches, each with its own dough, area and strain. The stall's clock moves in ticks,
50 to a second. A bite is a point of a bread at which the customer counts its layers.

The proofs are about the stall's rules, and they don't rule out a crash. The page round those rules
is only tested: that a gesture or a key makes the move that you meant, that the clock runs, the
labels, advice, remarks and bills that you read, the layout, and what the browser keeps.

**Stretching preserves the dough, so a wider patch is always thinner.**
- Proved: whatever is done to a sheet, each patch has the dough that it began with, and a torn one
  keeps its dough too. Any widening of a patch, however small, makes it thinner.
- Only tested: that a whole sheet's outline is as large as those patches and holds that much dough,
  to within 2%, and that thinner dough is drawn clearer. A torn patch's dough is drawn as a lip round
  its hole, and is in no layer.

**A tear starts only where the local strain passes the limit.**
- Proved: a whole patch tears exactly when it is widened and its own strain is then past the sheet's
  limit, which falls from 220% to 120% as the dough dries. Only the flat sheet that is being pulled
  can widen or tear, and nothing mends a tear. A sheet has one hole for each torn patch.
- Proved: at each tick, all dough dries until it can get no drier, twice as fast in the heat, and
  every flat sheet that isn't held rests. A resting patch eases its strain, and springs back exactly
  when that is more than the counter holds.
- Only tested: how a pull spreads over the patches, how fast dough springs back and relaxes, and
  where a hole lies.

**A sheet that is folded or fried at once is as thick as if the cook had waited.**
- Proved: when a flat sheet is first folded, or put on the griddle, each patch takes the area that
  it would have ended with if left alone. It keeps its dough, and no tear is made or mended. Whether
  the move is refused goes by that settled sheet.
- Proved: no tick without a pull changes those areas, or the thickness that they make.
- Only tested: how the patches are averaged into one thickness, and that the label and the advice
  show it, even during a pull, while the picture shows the dough as it is. Also that a settled sheet
  is still tense, so that folding and unfolding is no way to rest it.

**The layers at any point are the sheet thicknesses folded over it, and customers judge by those.**
- Proved: after any folds, a point has one layer for each point of the flat sheet that has dough and
  that the folds carry there, and it has no others. A point is a whole unit of the counter, which
  stands for 2 mm. Each bite that is judged, and each column of the torn face, has that many layers.
- Proved: within a bread's bounds, there is one bite at each point of a fixed grid that has dough
  and isn't on a crease, and there are no others. The grid has one point in 17 of every row, column
  and diagonal. So a hole through every layer is never bitten, and doesn't count against the bread.
- Proved: a bread's stars follow from the share of its bites that have the layers that were ordered,
  and nothing else can add to them. Its pay follows from its stars, and is nothing just when a side
  is raw or burnt.
- Proved: the figures behind the labels agree with the customers. A sheet that will keep 0.50 mm or
  less loses no star for thickness, and one whose range of layers is within an order's gets all five
  stars for them.
- Only tested, against a plain model that folds every point of the sheet: that the bounds take in
  all of the dough, the order of the layers, and that the share of bites is near the share over the
  whole bread. Bites are a sample, so a bread that is close to a star's edge can fall on either side.
  In 1,500 random foldings each, the share was off by at most 4 points for a stretched sheet, and 13
  for a round that was never stretched, which gets one star anyway.
- Only tested: where the flat sheet has dough, which folds are allowed, that a fold always leaves a
  bite and stays in view, and how many stars thickness, shade and dryness take away.

**Every bread is shown torn open, with the layers that your handling really made.**
- Proved: a piece stays the same dough from the tray to the customer. A fold is of the sheet that lay
  there, with its holes, once it has settled, and unfolding gives that settled sheet back. Oil
  changes only its dryness. The griddle gets the parcel that was folded, as dry as it was, and then
  only browns the side that is down. A serving is of the bread and the customer that were chosen. The
  bread then leaves, and so does the customer if it was their last.
- Proved: a move touches only the piece that it names, and a refused one changes nothing. A piece is
  never moved onto another or left in two places, and it leaves only if it is sold or scrapped.
- Proved: the rules let any piece go to any free place, except that the griddle refuses dough that is
  too wide, and a place with no gas refuses everything. They let any bread go to anyone who is waiting.
- Proved: the torn face has a column, in order, for all of the dough on its line that is within the
  bounds and not on a crease. A bread that has a bite has a face.
- Only tested: that the tear runs through the middle, each layer's thickness, and the pictures. The
  face's layout is checked for up to 32 layers, and its pixels are counted for 1, 4, 8, 12, 16 and
  28. The colors of the ruler and the map are read back, and so are the ruler's numerals for 8 and 4.

**Nobody is served or charged for more than they ordered, or tips for an unfinished order.**
- Proved: no customer keeps more breads, and so pays more bills, than they ordered. A bread that
  isn't their last leaves them in their seat, with the patience that they had.
- Proved: a customer tips at most once, only in the week, and only with a five-star bread for each
  one that they ordered. The tip is RM 0.50 a bread, and needs the last to come while they still have
  60 of their 120 seconds of patience.
- Only tested: that patience runs down in step with the stall's clock, which is what makes that "within
  60 seconds". Also that each of the week's customers comes ready to tip, the table of orders, and
  when people arrive and give up.

**A bread that is taken back is gone for good, and gives nobody more patience.**
- Proved: a bread can be taken back exactly when it has fewer than five stars and its customer hasn't
  given one back in this visit, and never after the next tick.
- Proved: taking a bread back leaves the stall as it was before that sale, with the same takings,
  pieces, customers, patience and arrivals to come. The only differences are that the bread is gone,
  and that its customer won't tip or give back another.
- Only tested: that the card has the button just then, that the stall waits behind the card, and
  what the header, the orders and the closing card show afterward.

**Every sen is counted once.**
- Proved: a morning's takings are the pay and the tip of each bread that was served and kept.
- Proved: the week accepts a morning exactly when it has ended, is the next that the week needs, and
  has reached its target. It adds its takings, and any other try changes nothing. The best total
  rises only as Friday is passed, and then to the larger of itself and the five mornings' sum.
  Starting over keeps it.
- Proved: the rush's best becomes the larger of itself and a rush's takings, and no other morning
  touches it. Opening the week loses no passed morning, unless all five are passed, and neither best.
- Proved: a morning's ending can be undone exactly when the records are still as it left them. That
  puts the week, its best total and the rush's best back as they were, and a refusal changes nothing.
  Ending any morning, opening the week and starting it over each raise a count in the records, which
  nothing lowers. So after any of those, an earlier sale stands.
- Only tested: the targets, when a morning ends, and the sums that the cards show. Also that the page
  saves a morning at once and only once, undoes that for "Make another", and hears of other tabs. In
  every order of five endings, openings, fresh starts and refunds, each tab is told what it would have
  been if the refunded sales had never happened.

It is proved that a morning starts with no dough out, that the heat is Thursday's alone and the low
gas Wednesday's, and that with low gas nothing ever lies on the griddle's second place. The eight
seconds' warning, and how both mornings look, are only tested.

It is also proved that everyone who has come is waiting, has had their order or has given up, that
nobody is in two seats or changes seat or order while they wait, and that the S key's choice is a
customer who would give the most stars.

Taps that slide, second presses, a zoomed stall and a reset of the graphics are only tested. The
scripts in test/ do the last two to the built site in Chromium, with an emulated touch screen and a
GPU that is drawn in software. They check that each picture comes back, but not how soon.

It is proved that the game asks for no sound while the sound is off, and tested that a tap asks for
one while it is on. No test or claim can see the browser itself start a sound, or hear it.

## What was decided

The brief and the tickets leave these open.
- A crease runs straight or at 45 degrees, which keeps the count of layers exact. A sheet takes five
  folds, and they can be undone until it is fried. A fold is refused if it catches only a sliver,
  would leave a rope that is all creases, or would land well off the tray.
- A label's layers leave out the bites that have fewest and most, but take in at least 72% of them.
- A sheet's thickness is the average of its patches that aren't torn.
- A flat sheet finishes springing back as it is folded or fried, in no time on the stall's clock. A
  folded piece doesn't relax, but it goes on drying.
- A pull starts on the dough, or at most 30 units beyond where its edge is as the drag begins. From
  further out it pulls nothing, and a notice says so. A fold can start anywhere on the tray.
- On a bread, an empty tray, the tub or the oil, a press that stays within 10 pixels of where it landed
  is a tap, even if it slides off the edge. A pull or a fold starts after 9 units of the stage.
- For half a second after a card's button is clicked or tapped, a press that lands within 10 pixels of
  that spot does nothing at the stall, and doesn't answer "Start the week over?". One that is ignored
  on that question's button starts the half second again. Other cards, a press elsewhere and the keys
  work at once.
- The dough slips from your fingers just after it tears, so one yank makes a hole and not a ruin.
- On a phone held sideways, the header and the advice stand beside the stall. The labels and orders
  are in type of 11 pixels at 800 by 390, and 10 at 740 by 360. Below that they shrink, so as not to
  overlap. The welcome and closing cards are set tighter there, and the closing card's breads smaller.
- A card can be zoomed by a pinch. If the stall then opens zoomed in, it says so, and fingers only
  move the view until it is pinched back to its normal size. The clock runs meanwhile, and a mouse and
  the keys still work. At its normal size, the stall ignores a second finger.
- When the browser resets its graphics, each picture is drawn again as soon as it has them back, and a
  served bread is drawn already open. The clock doesn't stop, and the hand keeps what it holds.
- The stall waits while a bread is shown torn open. Its layers are drawn much taller than life, and
  their ripples are decoration, but their number, ends and thicknesses come from the bread.
- A bread is judged by the sample of bites, since every point would be 17 times the work for each
  fold's label. So about one verdict in a hundred on a stretched sheet is a star off.
- A reload, or one of the menu's "New" buttons, ends a morning without asking, and loses only that
  morning. The rush's best takings, the week's passed mornings and its best total are kept.
- A morning's clock starts as its first customer sits down, on the first tick after its card.
- An order says how many breads are to come only if it is for more than one. On a sideways phone,
  that line takes the place of the customer's name.
- The menu leads to the week from practice and the rush. The week can be started over from the
  welcome card, or from a morning's opening card.
- A finished week is kept until its card has been shown, so a reload after Friday's last sale doesn't
  skip that card. Its total counts toward the best at once.
- A morning's last bread can be taken back like any other. Its sale ends the morning and is saved at
  once, so a reload at its card keeps the sale. "Make another" puts the saved week or the rush's best
  back as it was, and the morning is counted when it ends again.
- For "Make another", another tab ends a morning with any rush or morning of the week, even one that
  falls short or isn't counted. It opens the week by showing a morning's opening card or the finished
  week's. Its welcome card and practice do neither. A browser has no lock on what it keeps, so two
  tabs that save within a few milliseconds of each other may not hear of it in time.
- A bread can be taken back only from the card that opens as it is served, and not from the closing
  card. A regular who comes again in practice is on a new visit.
- Tabs share one week. If another tab has passed the same morning meanwhile, or started the week
  over so that it is no longer next, this tab's morning isn't counted, and its card says so.

## Known limits

- **Small screens.** Some cards are cut off until you scroll them. With a touch screen, the buttons
  cover the end of a poor roti berlapis's bill at 390 by 800, and a line or more of any long bill at
  390 by 664 and at 740 by 360. At 844 by 340, the welcome card's fourth step is cut off once there
  is a week's progress to show.
- **A fold that is dragged past the tray's rim becomes a carry.** The piece goes wherever you let go,
  with no new fold, and on the griddle it is fried for good.
- **Type is tiny in a nearly square window.** The labels are 8 pixels at 683 by 657, and 5 at 412 by 450.
- **The keys need a Latin layout.** With a Russian one the letters do nothing, and with a French one
  the digits need Shift.
- **Forced colors** hide the patience bars, and the colors of the labels, of an order's shade and of
  the torn face's key.

## The code

The page is all in site/src.

| Part | Files |
|-|-|
| The dough's rules | patch, sheet, pull, shape, crease, parcel, section |
| The stall's rules | bread, verdict, kitchen, queue, stall, moves, day, week, records |
| Input | layout, hand, aim, keys, second_press, zoom |
| Words | status, coach, review |
| State and views | game, app, stage, menus, week_cards, closing_card, tasting, sounds, showpiece |
| Pictures | scenery, scene, people, sprites, dough_picture, parcel_picture, crumb, torn_picture, plate, layer_map, paint |

Of Stet's parts, it uses the look, icons, dialog and shortcuts. It leaves out extra/gestures, which
pans and zooms where this page has to know what was grabbed, and toasts, which would cover the
griddle, so notices take the place of the line of advice. The sums on the week's cards are short lists
of a name and an amount, like the bill, with nothing to sort, so they don't use extra/data_table.
