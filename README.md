# Trail Atlas Page Planner

Lay a pocket atlas's two-page spreads along the Marram Way, an invented coast path of 54.55 km, so that every stretch is printed and no village or junction disappears into the binding. It's a web page with no server, written in Stet. Stet's pages are experimental, and this one has been tried only in Chromium.

    stet run --watch    # serves it, and prints its address
    stet test --scripts # needs Node 22.15 or later, and Chromium
    stet prove          # proves the claims
    stet release        # writes the site to site/dist

## Using it

- **Drag the blue spreads until nothing is red.** Click one to see it as it will be bound, and to turn, pin or remove it. Where several overlap, click again for the next.
- **Slide the scale** to resize them all. The bars above the slider show how many pages the trail takes at each scale, against the pages that you're allowed.
- **To mend** lists what's lost, and a click zooms in on it. It ends with any frames that hang off the sheet. The ribbon under the map is the trail pulled straight, with each page's share.
- **Fill the gaps** adds spreads without moving yours. The ⋯ menu can lay the book out afresh, and lists the keys. They do nothing while it's open, and Escape only closes it.
- **Fit the book** makes it ready for the printer in the pages allowed, and keeps as many of your spreads as it can.
- **Proofs** shows the whole book, and prints it at true size.

The layout is saved in the browser, where it outlasts a crash. The last 1,000 changes can be undone, until the page is reloaded or another tab changes the layout. A run of scale changes, or of one spread's nudges, is one step, which ends after two seconds without a change. A change to a spread is dropped if another tab turns out to have changed that spread first.

## Fingers and keys

- Two fingers pinch the map wherever they land, in either order. A pinch moves no spread and isn't a step of Undo, even if one finger lifts early and the other goes on. It may change the selection. Once a finger is dragging a spread, a second is ignored.
- A finger that stays less than 10 pixels from where it landed is a tap, and does just what a click does. From 10 pixels it's a drag, and the frame follows it the whole way, even back to a smaller move. A mouse or a pen drags from 3 pixels.
- Tab and Shift+Tab never change which spread is selected. The frames are one stop, which is the selected spread. If none is selected, the stop is pages 2–3, and reaching it selects them. N and P go from spread to spread.
- While the map shows, the arrow keys nudge the selected spread and no other, whatever was last clicked. Where they have another job, they do only that: on the slider, the two lists and the tabs, in the menu, on the map itself, which they pan, and under Proofs or in Legend and keys, which they scroll. So no arrow nudges from the tabs, or from the map when the whole sheet shows. On the ⋯ button, Up and Down open the menu, and Left and Right nudge.
- Enter and Space press the button that has the focus, or turn the frame that has it.
- Escape calls off a drag, but doesn't take back a turn that was made during it.

## The sheet's edge

There's no map beyond the survey sheet, which is 27,000 by 19,000 m, so a frame that hangs over its edge prints empty paper. One that just touches the edge is on the sheet.

- A drag or a nudge stops when the frame meets the edge. East–west and north–south stop separately, so it slides along the edge. A nudge that moves nothing isn't a step of Undo.
- Every new spread lies wholly on the sheet, whether it comes from Add a spread, Fill the gaps, Lay out afresh or Fit the book.
- A frame can still hang over after a turn or a change of scale, since those keep its center, or in a save, which opens just as it was saved.
- Each frame that hangs over has a line at the end of To mend, in page order, such as "Pages 2–3 hang 66 mm off the sheet". That's millimeters of paper at its worst edge, rounded up. The line keeps up with a drag, and a click on it selects the spread and shows it on the map. While there's one, To mend doesn't say "Nothing."
- Dragging or nudging such a frame brings it wholly onto the sheet, at the nearest spot to where it would have gone, unless it's pinned. A click only selects it.

The line is only a warning, so it isn't red. The book can still be Ready for the printer, and Fit the book treats that spread like any other of yours.

## Fit the book

It leaves the book Ready for the printer, with the same scale, binding and pages allowed, or else it changes nothing, not even Undo. It removes some of your spreads, and adds new ones, with the planner's margins, for whatever is then lost. It never moves or turns one. Success is one step of Undo.

**It doesn't always find the best answer.** You may be able to keep more spreads by hand, or to fit a book that it can't. But:

- If Fill the gaps would fit, it does just that. If Lay out afresh would fit, it succeeds.
- If it removes any spread, the book fills its allowance.
- If nothing is lost, and removing one unpinned spare spread is enough, it does only that. Of several, the highest-numbered goes.
- If it fails, it gives the length of the shortest book that it found. That's no more than Lay out afresh or Fill the gaps would take, and allowing that many pages is enough. With many pins it can be over 48, the most that can be allowed, and then some have to be unpinned.
- The same layout always gives the same answer, within ten seconds for up to 24 spreads.

The page says that it's working, and can still be used. If the layout changes meanwhile, here or in another tab, the answer is dropped and the page says so. A drag that's still going on when it succeeds is called off.

## Pins

Pin, or K, keeps a spread where it is. It stays, with its center and the way it lies, through everything but Undo, Redo and Restore the first draft, which clears every pin. It can be selected, but not dragged, nudged, turned or removed. Scale and binding still apply to it, and it's numbered like any other.

Fit the book and Remove every spread leave it, and Lay out afresh fills the gaps around it. The chart ignores pins, and says so while there are any. Pinning and unpinning are steps of Undo, and pins are saved. New spreads have none, and nor do saves from before there were pins.

## What a spread is worth

The side panel says what only the selected spread prints, which is exactly what removing it would lose: whole meters of trail, and then places in walking order. Anything in another spread's binding strip isn't printed there. A spread with neither is spare, even if it's pinned. Two identical spreads are both spare, until one goes. A fresh book may have a spare, because of the planner's margins, and one of Fit the book's new spreads may be spare too.

The map and Proofs show pins and label spares, but neither is printed.

## Continuation arrows

An arrow at a page's edge names the page that carries on, in red if some trail is missing first. The strip's border is a page's fourth edge, and its arrows show under Proofs and in print. The map and the small proof have only those at a frame's outer edges, and a phone's map shows only the selected spread's until it's zoomed in.

**Which crossings get one.** A crossing is where the trail leaves a frame, or where a page has one meter and its own strip has the next, in either direction. A spread's crossings are taken in walking order, leaving out those that no other spread takes up before the trail ends or comes back to either of its pages. If it comes to both spreads at the same meter, the page that keeps it longest decides, and then the lower number. Each gets its own arrow, unless an earlier crossing that got one is no more than 20 mm of paper away, is on the same edge of the same page, and names the same page in the same color. Whether the trail is coming or going makes no difference. A crossing of an outer edge inside the strip belongs to the page on its side of the fold, and one exactly on the fold to the lower-numbered page. One that passes both edges of a corner in the same meter belongs to the top or the bottom.

**Where it goes on a proof,** both under Proofs and in print:

- It stays on the edge that the trail crosses, and points out through it. At the binding, it stands against the strip and points into it.
- The whole arrow is on its crossing's page, and outside the binding strip.
- It overlaps no page number, no other arrow, and no village's or junction's mark, counting the ring around a lost one. It may cover part of a name.
- In print it also keeps clear of the trail's line. If its edge has no room that's clear of the trail, it may cover the trail, and follows the other rules. That happens in none of the 78 fresh books. On the screen it may cover the trail.
- It stays beside the trail, on either side, where there's room. Otherwise it slides along its edge no further than it needs to, which in the 78 fresh books is always within 55 mm of its crossing in print, and 30 mm on the screen. Arrows at the outer edges choose first, and otherwise earlier ones do. Arrows take less paper in print than on the screen, so one may be in different spots in the two.

If a layout made by hand leaves an edge too crowded for all that, the arrow may overlap another arrow or a mark. It's never dropped, and still keeps clear of the strip and the page number.

On the map, and on the small proof in the side panel, arrows are drawn too large for this, and simply sit beside the trail, even if that's in the strip or on a page number.

## Names on a proof

No printed name of a village or junction hides any trail. A name goes on one of eight sides of its mark, where there's room for it on its page, outside the binding strip and clear of the page numbers. It keeps the side that it has on the map if that has room and is clear of the trail's line, and otherwise takes one that is.

**If no side with room is clear, the name lies on the trail, and the line shows through it.** That's mostly beside an edge or the strip. In the 78 fresh books, fewer than one name in twenty touches the line. An arrow may cover part of a name, though in those books every place has a copy of its name that's at least nine tenths clear.

A name takes more paper on the screen, so under Proofs it may be on another side than in print. Names on the map always keep their sides, and may hide trail, even if the map itself is printed.

## Its rules

These are proved for every layout, in site/src/rules. The proofs cover the answers that the page works out. They don't say that it always reaches an answer, or that it draws the answer correctly. Two more limits apply to several of them:

- Undo, Redo and Restore the first draft bring back a whole layout, and no proof covers them. They can move a pinned spread, and Undo and Redo can bring back a frame that hangs over.
- The rules on where arrows and names go hold under Proofs and when that's printed, but not on the map or the side panel's small proof. They treat each arrow, mark and name as a box. That each is drawn inside its box is only tested.

| Rule | Claimed on |
|-|-|
| A place is covered exactly when it's in some spread's frame and outside that spread's binding strip. | `findings.standing` |
| The trail's legs, which are its straight pieces, join up in order, and each meter is on exactly one of them. | `Trail`, `Trail.through` |
| Covered and missing distance add up to the whole trail. A meter counts once, however many pages have it. The gaps are exactly the meters that no page has, in walking order, and none is split in two. | `findings.trail_coverage` |
| The distances still add up once they're rounded to kilometers with two decimals, and a missing distance never rounds to nothing. | `findings.in_kilometers` |
| Changing the scale, the binding or the pages allowed changes nothing else, so every spread keeps its center. A frame is centered there, at its paper's size, at every scale. | `Layout.set_scale`, `set_binding`, `set_allowance`, `Spread.frame` |
| Adding, moving, turning or removing a spread changes no other spread, nor the scale, the binding or the pages allowed. Moving changes only its center, and turning only which way it lies. | `Layout.add`, `move`, `turn`, `remove`, `planner.add_one` |
| Remove every spread leaves just the pinned ones, and changes no setting. | `Layout.clear` |
| A new spread can always be given an id, whatever ids were saved. | `Layout.add` |
| No edit moves, turns or removes a pinned spread. Pinning and unpinning change only that spread's pin. | `Layout`, `set_pinned` |
| The only edits that can put a frame over the sheet's edge are a turn and a change of scale. A spread that's moved or added ends up wholly on the sheet, as near as it can be to where it was sent. | `Layout`, `move`, `add`, `spread.nearest_center` |
| Every spread that's added by Add a spread, by filling the gaps or by fitting the book is wholly on the sheet. | `planner.add_one`, `fill_gaps`, `fitting.fit` |
| A frame gets a warning exactly when it hangs over, and the warnings are in page order. Each gives the millimeters of paper at the worst edge, rounded up. | `faults.hanging_over`, `Spread.overhang_mm` |
| The meters and places worked out for "Only here" are exactly what removing that spread would lose. | `worth.of_each`, `removing_loses_its_worth` |
| Every spread gets one pair of pages, running on from 2–3. They go in the order that the trail enters their frames, ignoring a visit that's under a third as long as a frame's longest. Those that the trail misses come last. | `book.bind`, `first_visit` |
| Where the trail leaves a frame or runs into its strip, and the next page that it reaches is another spread's, that crossing gets an arrow. Crossings within 20 mm on one edge of one page share an arrow, if theirs would say the same. That the earlier crossing keeps it is only tested. | `continuations.along` |
| Every arrow is at a real crossing. It names the page that the trail comes to first, or of several the one that keeps it longest, and is red exactly when no page has the next meter. So a blue arrow never leads to a page that doesn't carry on. | `continuations.along`, `runs`, `wayfinding.no_walker_is_misled` |
| Wherever the trail runs off a page, even into the binding, a blue arrow on that edge names a page that carries on, so long as one does. The arrow may be shared, and may have slid along the edge. | `wayfinding.no_walker_is_stranded` |
| Every arrow is on the edge that the trail crosses, wholly on that page, outside the binding strip and clear of the page numbers. | `Leaf.place` |
| If there's room anywhere on its edge, an arrow overlaps no mark, ring or earlier arrow, and slides no further from beside the trail than it needs to. In print it also keeps off the trail, if any of that room is clear of it. | `Leaf.place`, `marks`, `starts` |
| If a page shows a place, its name is wholly on that page and outside the binding strip. It's clear of the page numbers too, if any side of the mark has room for that. An arrow may still cover part of it. | `lettering.bearing_on` |
| If a page shows a place, its name is clear of the trail's line, so long as one of the sides that have room is. It leaves a side that has room only to get off the trail. That the line shows through it otherwise is only tested. | `lettering.bearing_on` |
| Two pages that have the same meter of trail never share a row of the ribbon. | `shelving.rows` |
| Filling the gaps leaves no trail missing and no place lost, and keeps the settings and the spreads that were there. How few spreads it adds is only tested. | `planner.fill_gaps` |
| A fitted book has no trail missing and no place lost, and is within its allowance, with the same settings and every pinned spread. Your other spreads are each kept as they were or removed, and if any is removed, the book uses every page allowed. How many it keeps is only tested. | `fitting.fit` |
| If Fill the gaps would fit, fitting succeeds and removes nothing. That it succeeds in any other case is only tested. If it fails, the page count that it quotes is over the allowance, and no more than Fill the gaps would take. | `fitting.fit` |

These are checked as the program runs or is built.

- A saved layout gives way to the first draft, or to one that an earlier version of the page saved, if a setting is out of range, a center is off the sheet, or the spreads' ids repeat or are out of order.
- No leg of the trail has fewer meters than it moves east or west, or north or south. The proofs about crossings rely on that.

These are only tested.

- That each control makes just its own change, that it's saved and can be undone, where a step of Undo ends, that the keys wait for the menu, and that the page shows what the rules found. The pages' order, the gaps, the lost places, the frames that hang over and the arrows are compared with a plain model, rules/model.tests, which walks the trail a meter at a time. That covers which arrows each view has, and that the outer ones come first.
- That each arrow, mark and page number, and the trail's line, is drawn inside its box, and how far each arrow is from its crossing. These are measured in all 78 fresh books and some random ones, on a wide screen, on a phone and with the print styles.
- Everything under Fingers and keys. The fingers are Chromium's emulated ones, and not a real phone's. They pinch from every pair of things that they can land on, and their taps are compared with clicks.
- That each name fits its box, in the test machine's fonts. This is measured beside the strip, along the edges and in the corners.
- That no printed name hides any of the line, which test/names.mjs checks pixel by pixel in the 78 fresh books and in 26 that have something lost. It also counts the names that touch the line, and measures how much of each is under arrows.
- That the planner finishes and keeps its margins, and that the chart's costs are what it takes. These are tried at every scale, in every binding. The planner finds a short book and not always the shortest, so you may beat the chart by hand, and so may Fit the book.
- The rest of Fit the book: that it finishes, that it succeeds if Lay out afresh would fit and quotes no more pages than that takes, that allowing the pages it quotes is enough, which spare goes, and the new spreads' margins. In the first draft it keeps as many spreads as trying every choice of five or more with Fill the gaps does. test/fit_time.mjs times it on 24 spreads in the built site, where it takes about half a second on a desktop machine. It hasn't been timed on a phone, and no test has the worker's script fail to load, when the page does the work itself.
- That the page saves just the fitted book, or nothing, that its message has the true counts, and that each control respects a pin.
- That a click doesn't move a frame that hangs over, and a warning's words, its place in To mend and what a click on it does.
- The words and the order of "Only here", which spreads are labeled, and that pins and labels aren't printed.
- That Add a spread puts it on the first thing that's lost, and that "Ready for the printer" shows only when nothing is lost and the pages fit.
- The landscape, and that each leg's length is right to the nearest meter.

The page's own colors are seen only by test/colors.mjs, which reads the pixels of what's lost and of each strip on the first draft's map, and the colors of the lines in To mend. No test sees where a printer breaks the pages, and none crashes the browser. They check a proof's size with the print styles, and which area of storage has the layout.

## Where the brief was silent

- Pages are A6, so a spread is 210 by 148 mm. North is always up. Page 1 is the title page, and isn't counted among the pages allowed. You can go over the allowance, and the page says so.
- A page's number doesn't take its corner out of the map. The trail shows through around its digits, and a place's mark is drawn over it.
- Trail in a binding strip is missing, just as a place is, unless another spread prints it.
- A place is a point. On a proof its name moves around the mark to stay on its page, though the small proof in the side panel may cut it. The edges of a frame and of its strip count as readable. The trail is measured in whole meters, each of which is wherever its middle is.
- A spread is numbered by the trail's first visit to its frame, ignoring a visit that's under a third as long as its longest. Spreads that the trail misses come last. Trail in its strip counts, so that the order doesn't depend on overlaps, and a spread may come before one that the walker needs sooner.
- The planner keeps 2 mm of map beside the trail and 6 mm around a place, since trail on the very edge is hard to follow. So a fresh book may have two pages more than the rules need.
- A save that can't be read gives way to the first draft, and the page says nothing of it.

## The code

In site/src, rules/ has the geometry, the paging and the planner, and land/ has the invented coast. Neither has vars or views. rules/salvage.stet is the search behind Fit the book, which only proposes spreads, and rules/fitting.stet makes the book from them. rules/wayfinding.stet says what makes an arrow right, for the claims alone, and rules/proofs has lemmas for it. desk.stet holds the layout, hand.stet and commands.stet change it, and views/ draws it.

It uses Stet's look, icons, extra/zoomable and extra/undo, and the widgets for tabs, menus, dialogs, toasts, tooltips and shortcuts. It leaves extra/data_table, since the list of faults is a few buttons that are always in walking order, and extra/panes, since the side panel gains nothing from being wider and the map has its own zoom.
