# Reviews

## 2027-01-09, of 32799ac

**Tried,** on the built page in Chromium, by mouse, keys and an emulated touch screen: all three
modes, taking a bread back, two tabs at once, reloads, double clicks, held keys, damaged saves, eight
window sizes, five folds, a shredded sheet, and 150 sales in one practice. At the rules' level, 24
random mornings (322 sales, 73 taken back) agreed with a separate count of bills, tips and patience.
In 150 random foldings the bounds took in all of the dough, and the share of bites was within 5
points of the whole bread's. No bug was found in the dough, the layers or one tab's money.

A flat bread is `d g`, 5 s, `t`, 5 s, `s`. A raw one is `d g s`.

### Bugs

**1. "Make another" in one tab loses a morning that was finished in another.**
- Input: in a new browser, play the rush in tab A. Serve flat breads to the first and last customers
  and raw ones to the rest, and leave the last card open (RM 0.80 in my run). In tab B, play a whole
  rush with a flat bread for the second customer alone, which takes RM 0.40. Back in A, choose "Make
  another", and serve a raw bread, so that A ends with RM 0.30.
- Right answer: the best morning is RM 0.40. README.md says that the best takings are kept, and that
  is the most that any morning ended with.
- What it did: A said "That is your best morning yet." B's card read "took RM 0.40" over "Your best
  morning took RM 0.30", and RM 0.30 is what a reload shows.
- The week loses one too. Open Monday in both tabs. Pass it in A with a flat last bread, and leave
  that card open. Pass it in B with RM 8.10, which "wasn't counted". Choose "Make another" in A, and
  reload. B's Monday should stand, since a reload "loses only that morning", but the week has "0 of
  5 mornings passed". Likewise, a Tuesday that B began while A's card was open took RM 13.70 of
  RM 10.00, and wasn't counted.

**2. On a touch screen at 390 by 800, the buttons cover the end of a berlapis bill.** This is small.
- Input: with a touch screen at that size, serve a flat bread to someone who wants roti berlapis,
  such as Tuesday's last customer.
- Right answer: the whole bill shows, and "neither button covers anything" (TICKET.md, case 7).
- What it did: "Back to the stall" cuts through the last word of "an edible bread always gets one
  star", and the card has 28 pixels to scroll. The other dishes fit, and so does this one with a
  mouse, where the type and the buttons are smaller.

### For the owner to decide

- **A refunded bread can stay in the best week for good.** README.md names this gap. Pass Friday with
  a flat last bread, open "The week" in another tab, then choose "Make another" and serve a raw one.
  The five mornings took RM 76.10, and the best week stays at RM 76.70.
- **A hole through every layer costs no star,** since bites are taken only where there is dough,
  though the ruler marks it as "too few". At the rules' level, a sheet with 40 torn patches, folded in
  quarters, got five stars with no dough in 14 of its torn face's 120 columns.
- **A bread can be a star off,** as README.md says, since bites are a sample. That was 9 of 600
  verdicts on sheets that were pulled and folded at random.
- **A tap that slides 5 pixels doesn't flip a bread** on an emulated touch screen at 800 by 390, and
  nothing says so. One that slides 3 does. Try it on a real phone.
- **A double click on "Make another" can flip another bread.** At 1280 by 800, the second click lands
  on the griddle's second place.
- **Screens a little smaller than the ticket's need a scroll.** With a touch screen, the buttons hide
  a line or more of a flat bread's bill at 390 by 664 and at 740 by 360. At 844 by 340, the welcome
  card's fourth step is cut in half once there is a week's progress to show.

## 2027-01-09, a second review, of 1450f57

The code hasn't changed since the review above, so its bugs are still open.

**Tried,** on the built page in Chromium, what that review doesn't list: pinch zoom, a lost canvas,
the Back button, blocked storage, dark and forced colors, large type, twelve window sizes, 200
resizes, a slowed processor, other keyboard layouts, a drag that ends off the stage, the pictures of
oddly folded breads, and a Friday's closing card with all 18. At the rules' level, 1,800 random pulls
kept their dough and tore only past the limit, and none tore more than 12 patches. No bug was found
in the dough, the layers or the money. Touch was emulated, and nothing was tried on a real phone.

### Bugs

**1. A player who zooms in on a card is stuck zoomed in at the stall, with the clock running.**
- Input: with a touch screen at 390 by 800, choose "The week". Pinch Monday's card to 1.5 times its
  size, to read it, and tap "Open the stall". "Morning rush" on a zoomed welcome card does the same.
- Right answer: the player can get the whole stall back, or at least reach the menu. README.md says
  that it all works by touch.
- What it did: the screen showed only part of the stall. The menu, the oil, the scraps, the orders'
  dishes and layers, and the frying labels were all off it. Neither a pinch nor a swipe moved the
  view, though a pinch on a card does. Meanwhile the customers' patience ran down.

**2. If the browser resets its graphics, the stall disappears and doesn't come back.** This is rare.
- Input: in Chromium with GPU canvases, start practice and press `d d f f d g`. Then restart the GPU
  process, as a driver fault would. I started Chromium with `--enable-gpu --ignore-gpu-blocklist
  --enable-gpu-rasterization --use-angle=swiftshader --enable-unsafe-swiftshader`, and sent DevTools'
  `Browser.crashGpuProcess`.
- Right answer: the stall is drawn again, since the browser gave both canvases back
  (`contextrestored`), and the game goes on.
- What it did: the trays, the griddle, the bowls and the street were gone, and the bread fried
  unseen. Only the labels, the customer and the unfried dough showed, on dark brown. "New morning
  rush" had no stall either. Resizing the window brought it back.

### For the owner to decide

- **A fold that is dragged too far moves the piece, and can fry it for good.** At 390 by 800, fold a
  thin sheet in quarters on the third tray, and drag its top edge down to 10 pixels past the tray's
  rim. It lands on the griddle, with no new fold. Dragged sideways, a sheet goes to the next tray.
- **A third of the dough can stay thick at no cost,** since thickness is an average over the area.
  Pull only left and up, six times, with oil and 8 s of rest each time. The label says "Thin enough ·
  0.42 mm" and the bill takes no star for it, though about 35% of the dough is over 1.2 mm thick.
- **Drying leaves no harm.** A sheet left out for five minutes is "supple" after one tap of oil.
- **Two taps can lose the week.** At 800 by 390, the question's "Start over" comes up over a third of
  the Friday card's "Start the week over". A double click or a quick double tap is ignored, but two
  taps there 0.4 s apart erased four passed mornings.
- **With a Russian keyboard layout, the letter keys do nothing.** With a French one, the digits need
  Shift. Caps Lock does no harm.
- **Type is tiny in a nearly square window.** The labels are 8 pixels at 683 by 657, which is half of
  a small laptop's screen, and 5 at 412 by 450, which is half of a phone's.
- **In forced colors, the patience bars don't show,** and nor do the colors of the torn face's key.
