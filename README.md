# Let the Dough Rest

Run a roti canai stall. Each sheet of dough stretches only a little before it has to relax, so you
keep several on the go, between the oil bowl, the griddle and a queue of regulars. Every bread that
you serve is torn open, to show the layers that your folds really made.

It is a web page written in Stet, and drawn on a 2D canvas. Stet's pages are experimental, and this
one has been tried only in Chromium.

    stet run --watch    # serves it at http://127.0.0.1:8080, and needs Node 22.15 or later
    stet test           # runs the tests, of which the page's need Chromium
    stet prove          # proves the claims
    stet release        # writes the site to site/dist

## How to play

1. **Tap a tray** for a round of dough.
2. **Drag its edge outward,** on every side. It blushes as it strains, and red is about to tear.
3. **Let it rest** while the gold ring runs down, and pull another meanwhile. About three rounds of
   pulls get it down to 0.50 mm, which is thin enough.
4. **Oil it** by tapping the bowl or dragging from it. Dry dough tears sooner, and fries leathery.
5. **Drag an edge inward to fold it.** The label says how many layers that will make. Two folds in
   half make 4, thirds both ways make about 7, and one more half doubles either.
6. **Drag it to the griddle,** tap it to flip it, and **drag it to a customer.**

Practice has no clock. The morning rush has ten customers who each wait two minutes, and your best
takings are kept in the browser. It all works by touch too, and by the keys that the menu lists.

Layers earn the stars: one, and one more for each 18% of bites that have as many as were ordered.
Thick layers, the wrong shade and dry dough take stars away, down to one. A raw or burnt side gets
none. The customer pays a fifth of the price for each star.

## The rules, and how they are checked

A sheet is 288 patches, each with its own dough, area and strain.

**Stretching preserves the dough, so a wider patch is always thinner.**
- Proved: whatever is done to a sheet, each patch has the dough that it began with, and a torn one
  keeps its dough too. Any widening of a patch, however small, makes it thinner.
- Only tested: that the outline on the counter is as large as those patches and holds that much
  dough, to within 2%, and that thinner dough is drawn clearer.

**A tear starts only where the local strain passes the limit.**
- Proved: a whole patch tears exactly when it is widened and its own strain is then past the sheet's
  limit. Resting, drying and oiling never start a tear or mend one. A resting patch springs back
  exactly when its strain is more than the counter holds.
- Only tested: how a pull spreads over the patches, that the limit falls as dough dries, and that a
  tear leaves a hole.

**The layers at any point are the sheet thicknesses folded over it, and customers judge by those.**
- Proved: after any folds, a point has one layer for each point of the flat sheet that has dough and
  that the folds carry there, and it has no others. A point is a whole unit of the counter, which
  stands for 2 mm. Each bite that is judged, and each column of the torn face, has that many layers.
- Proved: a bread's stars follow from the share of its bites that have the layers that were ordered,
  and nothing else can add to them. Its pay follows from its stars, and is nothing just when a side
  is raw or burnt.
- Only tested: where the flat sheet has dough, that the bites cover the bread evenly, how many stars
  thickness, shade and dryness take away, and the pictures, including the order of the layers.

It is also proved that everyone who has come is waiting, has been served or has given up, that a
bread leaves the kitchen when it is sold, and that a piece is never moved onto another. The claims
are about calls that return, so they don't rule out a panic. The gestures, the keys, the labels, the
advice and the saved takings are only tested. The sounds are played in the tests, but not checked.

## What was decided

The brief leaves these open.
- A crease runs straight or at 45 degrees, which keeps the count of layers exact. A sheet takes five
  folds, and they can be undone until it is fried.
- A folded piece doesn't relax or spring back, but it goes on drying.
- The dough slips from your fingers just after it tears, so one yank makes a hole and not a ruin.
- The stall waits while a bread is shown torn open. Its layers are drawn much taller than life, and
  their ripples are decoration, but their number, ends and thicknesses come from the bread.

## The code

It is all in site/src.

| Part | Files |
|-|-|
| The dough's rules | patch, sheet, pull, shape, crease, parcel, section |
| The stall's rules | bread, verdict, kitchen, queue, stall, moves |
| Input | layout, hand, aim, keys |
| Words | status, coach, review |
| State and views | game, app, stage, menus, tasting, sounds, showpiece |
| Pictures | scenery, scene, people, sprites, dough_picture, parcel_picture, crumb, torn_picture, plate, layer_map, paint |

Of Stet's parts, it uses the look, icons, dialog and shortcuts. It leaves out extra/gestures, which
pans and zooms where this page has to know what was grabbed, and toasts, which would cover the
griddle, so notices take the place of the line of advice.
