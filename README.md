# Trail Atlas Page Planner

The editor of a pocket walking atlas has to fit a long trail into a fixed number of pages. This planner lets her lay the pages over a map, and shows in red whatever the book would lose. The trail is the Marram Way, an invented coast path of 54.55 km with 16 places, which are its villages and junctions.

A **spread** is two facing pages, and is drawn on the map as a blue frame, either upright or sideways. Its **binding strip** is the shaded band down its middle, where the binding swallows the map. A place is **lost** if no spread has it outside that strip, and trail is missing in just the same way.

## Make a book

The planner is a web page with no server, written in Stet. Start it from this folder, with Node 22.15 or later, and open the address that it prints.

    stet run --watch

1. The page opens with the first draft, and says "Not ready to print", with 4.06 km missing and 14 of 16 places. If you've used it before, choose Restore the first draft from the ⋯ menu.
2. Click **Fit the book**. It says "Kept 6 spreads, removed 4 and added 5.", and the book is Ready for the printer, with 22 of 22 pages. The new spreads are pages 4–5, 6–7, 18–19, 20–21 and 22–23.
3. Click **Proofs**. It shows the 11 spreads as they'll be bound, and **Print** prints them at true size.

To make one by hand, drag the spreads until nothing is red. Click one to see it as it will be bound, and to turn, pin or remove it. **To mend** lists what's lost, and a click zooms in on it. The ribbon under the map is the trail pulled straight, with each page's share. The slider sets the scale, and the bars above it chart how many pages the trail takes at each, against the pages allowed. The ⋯ menu has Legend and keys.

## What's proved, and what's only tested

It's proved, for every layout, that the planner finds exactly what's lost and whether the book is ready, and that an edit changes only what it should. It's also proved that a filled or fitted book loses nothing, that a blue arrow leads to a page that carries on, and that in the printed book the arrows, and the names of the places on each page, keep out of the binding.

The proofs cover the answers that the page works out. That it reaches an answer, draws it correctly and saves it is only tested. So are Undo, the pointer and the keys, and how short a book the planner finds. Stet's pages are experimental, and this one has been tried only in Chromium.

## The rules

The rules that **must always hold** are in the tables, with the functions in site/src/rules that they're proved on. Everything outside a table is only tested, unless it says otherwise.

### What the book has and loses

| Must always hold | Proved on |
|-|-|
| A place is covered exactly when it's in some spread's frame and outside that spread's binding strip. The edges of both count as readable. | `findings.standing` |
| The trail's legs, which are its straight pieces, join up in order, and each meter is on exactly one. | `Trail`, `Trail.through` |
| Covered and missing distance add up to the whole trail, and a meter counts once. The gaps are exactly the meters that no page has, in walking order, and none is split in two. | `findings.trail_coverage` |
| They still add up as kilometers with two decimals, and a missing distance never rounds to nothing. | `findings.in_kilometers` |
| A book is ready for the printer exactly when no trail is missing, no place is lost and it's within the pages allowed. | `readiness.of` |
| Each spread gets one pair of pages, from 2–3 on, in the order that the trail enters their frames. A visit under a third as long as a frame's longest is ignored, and spreads that the trail misses come last. | `book.bind`, `first_visit` |
| The meters and places in "Only here" are exactly what removing that spread would lose. | `worth.of_each`, `removing_loses_its_worth` |
| Two pages that have the same meter never share a row of the ribbon. | `shelving.rows` |

- Pages are A6, so a spread is 210 by 148 mm, and north is up. Page 1 is the title page, and isn't counted. You can go over the allowance, and the page says so.
- A place is a point. The trail is measured in whole meters, each of which is wherever its middle is, and each leg's length is right to the nearest meter. The proofs about crossings need each leg to have at least as many meters as it moves along either axis, which is checked as the trail is built.
- Trail in a frame's strip counts as a visit, so a spread may come before one that the walker needs sooner.
- "Only here" gives the selected spread's meters, and then its places in walking order. A spread with neither is labeled Spare, even if it's pinned. Two identical spreads are both spare, until one goes.
- The map and Proofs show pins and Spare labels, but neither is printed.

### Edits, pins and the sheet's edge

There's no map beyond the survey sheet, which is 27,000 by 19,000 m. A frame that hangs over its edge prints empty paper, and one that just touches the edge is on the sheet.

| Must always hold | Proved on |
|-|-|
| Changing the scale, the binding or the pages allowed changes nothing else. Every frame keeps its center, and has its paper's size at every scale. | `Layout.set_scale`, `set_binding`, `set_allowance`, `Spread.frame` |
| Adding, moving, turning, pinning, unpinning or removing a spread changes no other spread and no setting. Moving changes only its center, turning only which way it lies, and pinning or unpinning only its pin. | `Layout.add`, `move`, `turn`, `set_pinned`, `remove`, `planner.add_one` |
| A new spread is unpinned, and can be given an id whatever ids were saved. | `Layout.add` |
| No edit moves, turns or removes a pinned spread. Remove every spread leaves just the pinned ones, and changes no setting. | `Layout`, `Layout.clear`, `fitting.fit` |
| Only a turn or a change of scale can put a frame over the edge. A spread that's moved or added, by hand or by the planner, ends up wholly on the sheet. It's as near as it can be to where it was sent, so a drag slides along the edge. | `Layout`, `move`, `add`, `spread.nearest_center`, `planner.add_one`, `fill_gaps`, `fitting.fit` |
| A frame gets a warning exactly when it hangs over. The warnings are in page order, and give the millimeters of paper at the worst edge, rounded up. | `faults.hanging_over`, `Spread.overhang_mm` |

- Undo, Redo and Restore the first draft bring back a whole layout, and **no proof covers them**. They can move a pinned spread, and Undo and Redo can bring back a frame that hangs over. Restore the first draft clears every pin.
- Pin, or K, pins or unpins the selected spread. A pinned one can be selected, takes the scale and the binding, and is numbered like any other.
- A warning reads "Pages 2–3 hang 66 mm off the sheet", and comes at the end of To mend, which then doesn't say "Nothing." It isn't red, and doesn't stop the book from being ready. It keeps up with a drag, and a click on it selects the spread and shows it on the map.
- Any drag or nudge brings such a frame back onto the sheet, unless it's pinned. A click only selects it.

### Filling and fitting

| Must always hold | Proved on |
|-|-|
| Fill the gaps leaves nothing missing or lost, and keeps the settings and the spreads that were there. | `planner.fill_gaps` |
| If Fit the book succeeds, the book is ready for the printer, with the same settings. Each of your spreads is kept as it was or removed, and if any is removed, the book uses every page allowed. | `fitting.fit` |
| If Fill the gaps would fit, Fit the book succeeds and removes nothing. If it fails, the page count that it quotes is over the allowance, and no more than Fill the gaps would take. | `fitting.fit` |

- Add a spread puts one on the first thing that's lost. Lay out afresh removes the unpinned spreads, and fills the gaps. The chart gives what that takes without pins, and says so while there are any.
- The planner keeps 2 mm of map beside the trail and 6 mm around a place, in Fit the book too. So a fresh book may have two pages more than the rules need, and a new spread may be spare.
- **Neither search always finds the best answer.** By hand, you may beat the chart, keep more spreads, or fit a book that Fit the book can't. Fit the book may beat the chart too.

Fit the book keeps as many of your spreads as it can, whether or not they hang over, and says how many it kept, removed and added.

- If Fill the gaps would fit, it does just that. If Lay out afresh would fit, it succeeds. If nothing is lost, and removing one unpinned spare is enough, it removes only the highest-numbered.
- Success is one step of Undo. A failure changes nothing, not even Undo, and quotes the shortest book found. That's no longer than Lay out afresh would take, and allowing that many pages is enough. With many pins it can be over 48, the most that can be allowed, and then some have to be unpinned.
- The same layout always gives the same answer, within ten seconds for up to 24 spreads. On a desktop machine that takes about half a second.
- The page says that it's working, and can still be used. If the layout changes meanwhile, here or in another tab, the answer is dropped and the page says so. Success calls off any drag.

### Arrows

An arrow at a page's edge names the page that carries on. The strip's border is a page's fourth edge. A **crossing** is where the trail leaves a frame, or goes from a page into its own strip, in either direction.

| Must always hold | Proved on |
|-|-|
| A crossing gets an arrow if the next page that the trail reaches is another spread's. Crossings within 20 mm on one edge of one page share an arrow, if theirs would name the same page in the same color. | `continuations.along` |
| Every arrow is at a real crossing. It names the page that the trail comes to first, or of several the one that keeps it longest, and is red exactly when no page has the next meter. | `continuations.along`, `runs` |
| Wherever the trail runs off a page, a blue arrow on that edge names a page that carries on, so long as one does. A blue arrow never names one that doesn't. | `wayfinding.no_walker_is_stranded`, `no_walker_is_misled` |
| Under Proofs and in print, an arrow is on the edge that the trail crosses and points out through it. It's wholly on that page, outside the strip and clear of the page numbers, however crowded the edge is. | `arrow_placement.place_arrows` |
| If its edge has room, it overlaps no earlier arrow, no place's mark and no ring around a lost one, and slides no further from beside the trail than it needs to. In print it also keeps off the trail, if any of that room is clear of it. | `place_arrows`, `under_marks`, `starts_for` |

- Of crossings that share an arrow, the earliest in walking order has it, and one that got none stands in for no other. If two pages keep the trail equally long, the lower number wins, even when deciding whether the next page is another spread's.
- A crossing of an outer edge inside the strip belongs to the page on its side of the fold, and one exactly on the fold to the lower-numbered page. One through a corner belongs to the top or the bottom.
- On an edge that's too crowded, an arrow may overlap another or a mark, but is never dropped. If none of its room is clear of the trail, a printed one covers the trail.
- Arrows at the outer edges choose their spots first, and otherwise earlier ones do. They take less paper in print, so one may be in another spot there. An arrow may cover part of a name, and on the screen it may cover the trail.
- There are 78 fresh books, one for each scale and binding. In those, no printed arrow covers the trail, and each is within 55 mm of its crossing in print, and 30 mm on the screen.
- The map and the side panel's small proof have only the arrows at outer edges, and there they simply sit beside the trail, even in the strip or on a page number. A phone's map shows only the selected spread's until it's zoomed in.

### Names

Under Proofs and in print, a place's name goes on one of eight sides of its mark. A side has **room** if the name is then on its page, outside the strip and clear of the page numbers.

| Must always hold | Proved on |
|-|-|
| If a page shows a place, its name is wholly on that page and outside the strip. It takes a side that has room if there is one, and of those, one that's clear of the trail's line if there is one. | `lettering.best_bearing` |
| It leaves its preferred side, if that has room, only to get off the trail. | `lettering.best_bearing` |

- In print a name prefers the side that it has on the map. On the screen it prefers its printed side, but takes more paper, so the two may differ.
- No printed name hides any trail, since the line shows through a name that has to lie on it. In the fresh books, fewer than one name in twenty touches the line, and every place has a copy of its name that's at least nine tenths clear of arrows.
- A page number doesn't take its corner out of the map. The trail shows through around its digits, and a place's mark is drawn over them.
- Names on the map keep their sides, and may hide trail, even if the map is printed. The side panel's small proof may cut a name.

### Pointer and keys

- A mouse or a pen drags from 3 pixels, and a finger from 10. Short of that, a tap does just what a click does. Once it's a drag, the frame follows the whole way, even back to a smaller move. Where spreads overlap, another click reaches the next.
- Two fingers pinch the map wherever they land, in either order, unless the first is already dragging a spread, when the second is ignored. A pinch may change the selection, but moves no spread and isn't a step of Undo, even if one finger goes on alone.
- Escape calls off a drag, but doesn't take back a turn that was made during it.
- Tab and Shift+Tab never change which spread is selected. The frames are one stop, which is the selected spread. If there's none, the stop is pages 2–3, and reaching it selects them. N and P go from spread to spread.
- Enter and Space press the button that has the focus, or turn the frame that has it.
- While the map shows, the arrow keys nudge the selected spread and no other, whatever was last clicked. They never nudge from the slider, the two lists, the tabs or the map itself, which they pan. Under Proofs and in Legend and keys, they scroll. On the ⋯ button, Up and Down open the menu, and Left and Right nudge.
- While the menu is open, the keys work only the menu, and Escape only closes it.

### Saving and Undo

- The layout, with its pins, is saved in the browser, where it outlasts a crash. A save opens just as it was, even if a frame hangs over, and one that says nothing of pins has none.
- A save is checked each time that it's read. If it can't be read, a setting is out of range, a center is off the sheet, or the ids repeat or are out of order, it gives way without a word to the first draft, or to a layout that an earlier version of the page saved.
- The last 1,000 changes can be undone, until the page is reloaded or another tab changes the layout. Pinning and unpinning are changes, and a nudge that moves nothing isn't. A run of scale changes, or of one spread's nudges, is one step, which ends after two seconds without a change.
- A change to a spread is dropped if another tab turns out to have changed that spread first.

## How far the tests go

    stet test --scripts  # runs the tests, and needs Chromium
    stet prove           # proves the claims
    stet release         # writes the site to site/dist

- The pages' order, the gaps, the lost places, the warnings and the arrows are compared with rules/model.tests, which walks the trail a meter at a time. The planner's margins and the chart are tried in every fresh book.
- The proofs treat each arrow, mark, name and page number, and the trail's line, as a box. Tests measure that each is drawn inside its box, on a wide screen, on a phone's and with the print styles, but only in the test machine's fonts.
- Fit the book is compared with trying every choice of five or more of the first draft's spreads. It hasn't been timed on a phone, and no test has its worker's script fail to load, when the page does the work itself.
- The fingers are Chromium's emulated ones, and not a real phone's.
- Colors are read only on the first draft's map and in To mend. No test sees where a printer breaks the pages, and none crashes the browser. They check a proof's size with the print styles, and which area of storage has the layout.

## The code

| In site/src | What's there |
|-|-|
| rules/ | The geometry, the paging and the planner, with no vars or views. readiness.stet says whether a book is ready. salvage.stet proposes spreads for Fit the book, and fitting.stet makes the book from them. continuations.stet finds the arrows, and arrow_placement.stet and lettering.stet put arrows and names on a proof's paper, which is leaf.stet. |
| land/ | The invented coast, with no vars or views. marram_way.stet has the one table of places, with each name's side and width. |
| desk.stet | The layout, its save and its history. |
| hand.stet, keys.stet, commands.stet | Every gesture on the map, every key, and what the buttons and shortcuts ask of the desk. |
| app.stet, views/ | What's drawn. views/viewport.stet has the map's zoom. |

rules/wayfinding.stet says what makes an arrow right, for the claims alone, and rules/proofs has lemmas for it. Keep it, the other spec functions such as `is_whole`, rules/model.tests and `meters_missing` apart from the code that they check, however alike they look.

A file's tests are beside it, and a subject that spans files has its own, such as undo.tests, fingers.tests or views/arrows.tests. They share the page's steps in editor.tests, and layouts in rules/samples.tests and rules/overhanging.tests. The scripts in test/ open the built site, for what a page test can't see: colors, printed pixels, hidden arrows and real time.

It uses Stet's look, icons, extra/zoomable and extra/undo, and the widgets for tabs, menus, dialogs, toasts, tooltips and shortcuts. It leaves extra/data_table, since the list of faults is a few buttons that are always in walking order, and extra/panes, since the side panel gains nothing from being wider and the map has its own zoom.
