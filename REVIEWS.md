# Reviews

## 2027-01-08, at c9c0e6a

One small bug, and five questions for the owner. I saw no wrong figure, lost layout or panic.

### Bug: the arrow keys stop moving the selected spread after a click on Undo, Redo, Turn or Unpin

- **Input.** Play case 2 of "Keep the frames on the survey sheet" with the toolbar's buttons. In the first draft, click pages 2–3, and press Shift and Left six times. Click Undo, click Redo, and press Up.
- **Right answer.** The center is (1850, 5225), as the case says. The spread is still selected, and Legend and keys says that the arrow keys move a spread.
- **What it did.** Nothing. The center stays at (1850, 5250), and the frame is still drawn as selected. T still turns it.

Case 5 fails in the same way: after a click on Undo, Left leaves pages 2–3 at (1352, 4715), and not at (3570, 4715). The arrows also do nothing after a click on the side panel's Turn or Unpin. Both cases pass with Ctrl+Z and Ctrl+Shift+Z, which is how the tests play them.

### For the owner to decide

1. **Should a finger's tap be allowed to wobble more?** Open case 4's save on a phone's screen, and tap pages 2–3. If the finger moves 3 pixels, that's a drag, so the frame that hung over jumps 2,218 m east. The book goes from Ready for the printer to 1.39 km missing. At 2 pixels it's only selected. Undo brings it back. I used Chromium's emulated touch, and not a real phone.
2. **Should Escape also take back a turn made during the drag?** In the first draft, drop pages 20–21 against the east edge, at (25150, 6300). Drag them inland, press T, and then Escape. They go back to the edge but stay turned, and so hang 31 mm off the sheet, though the frame was on it before and all through the drag. To mend does list it.
3. **May a printed arrow cover the only copy of a name?** README.md allows it. Take the first draft to 1:33,000, Sewn, fill any gaps, and print. On page 4 an arrow hides the W of Wreckers’ Stile, and no other page has that junction. The worst that I measured was nearly a third of St Orrin, in a random layout. In the 78 fresh books, every name has a copy that's at least nine tenths clear.
4. **Is it all right that Fit the book sometimes swaps a spread for nearly the same one?** README.md says that it may miss the best answer. Open a save at 1:40,000, Sewn, with 14 pages allowed and these spreads, in this order: (21427, 12194) sideways, (16605, 13331) upright, (23045, 9665) sideways and pinned, (5315, 6530) upright, (18353, 15620) sideways and pinned, (8382, 5451), (5656, 10598) and (8902, 9867), all upright, and (15831, 6536) sideways. It keeps 3. It removes (5656, 10598) and adds (6024, 10577), though the book is just as ready with hers in that one's place. I saw such a swap in 4 of 620 fitted books.
5. **Should the page still say nothing when a save can't be read?** A save that's cut short opens as the first draft, with no message. You've accepted this before, and I found no way for the page itself to write such a save.

### What I tried

All of it was in the built site, in Chromium.

- **The proved rules,** against a model of my own that walks the trail a meter at a time. On 633 random saves, with up to 24 spreads to start with, some pinned and some hanging over, the gaps, lost places, missing distance, page order, warnings and verdict all agreed.
- **Add a spread, Fill the gaps, Lay out afresh and Fit the book** on those saves. No new frame hung over. Fitting's counts were true, its number was enough whenever it could be allowed, and it never took much over a second. It also worked on 100 spreads, and with the worker's script blocked.
- **Arrows and worth.** In 60 random books, each of the 2,184 spots where the trail leaves one page for another had a blue arrow to a right page, and "Only here" was right for pages 2–3. In 40 books of 24 spreads, no arrow overlapped another or a mark, on the screen or in print.
- **The 78 fresh books** are ready, are on the sheet and take the pages that the chart says. Two other books, printed to PDF, took one sheet for each spread.
- **The mouse, keys and touch:** dragging out of the window, a zoom or a right click in the middle of a drag, a double click, and clicking a warning from Proofs, zoomed in and on a phone's screen.
- **Saved work:** Undo after Lay out afresh and Remove, an empty book after a reload, another tab's change during a drag and during fitting, and killing the browser.
