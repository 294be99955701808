# Reviews

Nothing below is still open. The bug is fixed, the owner has answered the questions, and README.md has the rules that came of them.

## 2027-01-08, at c9c0e6a

One small bug, and five questions for the owner. I saw no wrong figure, lost layout or panic.

### Bug: the arrow keys stop moving the selected spread after a click on Undo, Redo, Turn or Unpin

- **Input.** Play case 2 of "Keep the frames on the survey sheet" with the toolbar's buttons. In the first draft, click pages 2–3, and press Shift and Left six times. Click Undo, click Redo, and press Up.
- **Right answer.** The center is (1850, 5225), as the case says. The spread is still selected, and Legend and keys says that the arrow keys move a spread.
- **What it did.** Nothing. The center stays at (1850, 5250), and the frame is still drawn as selected. T still turns it.

Case 5 fails in the same way: after a click on Undo, Left leaves pages 2–3 at (1352, 4715), and not at (3570, 4715). The arrows also do nothing after a click on the side panel's Turn or Unpin. Both cases pass with Ctrl+Z and Ctrl+Shift+Z, which is how the tests play them.

### For the owner to decide

1. **Should a finger's tap be allowed to wobble more?** Open case 4's save on a phone's screen, and tap pages 2–3. If the finger moves 3 pixels, that's a drag, so the frame that hung over jumps 2,218 m east. The book goes from Ready for the printer to 1.39 km missing. At 2 pixels it's only selected. Undo brings it back. I used Chromium's emulated touch, and not a real phone.
2. **Should Escape also take back a turn made during the drag?** In the first draft, drop pages 20–21 against the east edge, at (25150, 6300). Drag them inland, press T, and then Escape. They go back to the edge but stay turned, and so hang 31 mm off the sheet, though the frame was on it before and all through the drag. To mend does list it.
3. **May a printed arrow cover the only copy of a name?** README.md allows it. Take the first draft to 1:33,000, Sewn, fill any gaps, and print. On page 4 an arrow hides the W of Wreckers’ Stile, and no other page has that junction. The worst that I measured was nearly a third of St Orrin, in a random layout. In the 78 fresh books, every name has a copy that's at least nine tenths clear.
4. **Is it all right that Fit the book sometimes swaps a spread for nearly the same one?** README.md says that it may miss the best answer. Open a save at 1:40,000, Sewn, with 14 pages allowed and these spreads, in this order: (21427, 12194) sideways, (16605, 13331) upright, (23045, 9665) sideways and pinned, (5315, 6530) upright, (18353, 15620) sideways and pinned, (8382, 5451), (5656, 10598) and (8902, 9867), all upright, and (15831, 6536) sideways. It keeps 3. It removes (5656, 10598) and adds (6024, 10577), though the book is just as ready with hers in that one's place. I saw such a swap in 4 of 620 fitted books.
5. **Should the page still say nothing when a save can't be read?** A save that's cut short opens as the first draft, with no message. You've accepted this before, and I found no way for the page itself to write such a save.

### What I tried

All of it was in the built site, in Chromium.

- **The proved rules,** against a model of my own that walks the trail a meter at a time. On 633 random saves, with up to 24 spreads to start with, some pinned and some hanging over, the gaps, lost places, missing distance, page order, warnings and verdict all agreed.
- **Add a spread, Fill the gaps, Lay out afresh and Fit the book** on those saves. No new frame hung over. Fitting's counts were true, its number was enough whenever it could be allowed, and it never took much over a second. It also worked on 100 spreads, and with the worker's script blocked.
- **Arrows and worth.** In 60 random books, each of the 2,184 spots where the trail leaves one page for another had a blue arrow to a right page, and "Only here" was right for pages 2–3. In 40 books of 24 spreads, no arrow overlapped another or a mark, on the screen or in print.
- **The 78 fresh books** are ready, are on the sheet and take the pages that the chart says. Two other books, printed to PDF, took one sheet for each spread.
- **The mouse, keys and touch:** dragging out of the window, a zoom or a right click in the middle of a drag, a double click, and clicking a warning from Proofs, zoomed in and on a phone's screen.
- **Saved work:** Undo after Lay out afresh and Remove, an empty book after a reload, another tab's change during a drag and during fitting, and killing the browser.

## 2027-01-08, at 98e1326

A second look, where the review above didn't go. I found no new bug, and have four more questions for the owner. The code hasn't changed, so that review's bug and questions are still open.

### For the owner to decide

1. **May a printed name cover the only copy of some trail?** Lay out afresh at 1:29,000, Sewn, and print. On pages 6–7, Saltcote's name lies along the trail east of the village, and hides about 380 m of it, or 13 mm, that no other page has. At 1:37,000, Glued, about 500 m run through the letters of Withy Haven. In 15 of the 78 fresh books, one name lies over 10 mm or more of such trail. No rule forbids it, but you counted it as a fault when arrows hid the trail.
2. **Should a pinch that touches a frame move that spread?** Open the first draft on a phone's screen, 390 pixels wide. Put one finger on bare map at (8000, 6000), and then another at (11300, 8000), and move each 32 pixels outward, east and west. The map doesn't zoom. Pages 12–13 move 2,361 m east, that's saved, and Missing goes from 4.06 km to 6.55 km. Legend and keys does say to pinch away from the frames, but they cover the trail, which is what she'd zoom in on. Undo brings it back. I used Chromium's emulated touch, and not a real phone.
3. **Should Tab change which spread is selected?** In the first draft, click pages 2–3, press Tab 17 times to reach Remove, and press Enter. Pages 20–21 go, since each frame on the way is selected in turn. The side panel does name them first. So Tab brings only the last frame to Turn, Remove and Pin, though T, Delete and K work on any.
4. **May Fit the book give up one of her spreads for a new one that it labels Spare?** This is close to question 4 above. Open a save at 1:33,000, Sewn, with 20 pages allowed and these spreads, in this order: (13362, 14426) sideways, (13034, 10594) and (11202, 8742) upright, (3544, 11955) sideways, (19405, 10407) sideways and pinned, (12342, 7241) upright, (8210, 11536) sideways, (13279, 14467) and (5370, 12569), both sideways and pinned, and (2848, 4673) sideways. It says "Kept 4 spreads, removed 6 and added 6", and the new pages 20–21 are labeled Spare. Any of the six could have stayed in their place, if the planner's margins gave way. I saw this in 1 of 1,000 fitted books.

### What I tried

All of it was in the built site, in Chromium.

- **Long random sessions:** 138 of 70 steps each, by mouse and keys, at four window sizes, with keys pressed in the middle of drags. After each step, the frames, settings and number of warnings matched the save, and no pin had moved. Undoing everything gave the starting layout, redoing it gave the last, and a reload drew just the same page. Of 1,005 changes, exactly 1,000 could be undone.
- **Fit the book, with only the pages allowed changed,** on 331 layouts and 1,000 fits. More pages never made it fail or keep fewer spreads. It quoted the same number with 2 pages allowed as with two fewer than that number. Its new spreads kept the margins, and it gave the same book after a reload.
- **Printing to PDF** on A4 and Letter, from a phone's screen, in dark mode and with a message showing. Each spread had one sheet, and was at true size in the five files that I measured.
- **The browser:** going Back after another tab's change, with and without the page cached, a slow script, and full storage, where the page says that it couldn't save.
- **Keys** on the slider, in the lists, under Proofs, behind Legend and keys, as capitals and with Alt or Command held.
- **Screens** from 320 to 2,560 pixels wide, and a processor slowed six times, where nothing that I timed on 24 spreads took much over a second. With forced dark colors the map is readable, but the ribbon loses its bars and gaps, and the chart its line.
