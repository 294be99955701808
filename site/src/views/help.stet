// What the marks on the map mean, and the keyboard's shortcuts.
import widgets/dialog
import widgets/shortcuts
import ../commands

pub view Help(on.close) {
  <dialog.Dialog aria-label="Legend and keys" on.close={on.close()}>
    <div class="stack">
      <h2 tabindex="-1" autofocus>"Legend and keys"</h2>
      <ul>
        <li>"A blue frame is two A6 pages. The binding swallows the shaded strip between them."</li>
        <li>"A village ○, a junction ◇ or a stretch of trail is red if no page shows it."</li>
        <li>
          "An arrow at an edge gives the page that carries on, in red if there’s a gap first. The proofs have them at the binding too."
        </li>
        <li>
          "A printed name keeps off the trail if a side of its mark has room. If none has, the line shows through the name."
        </li>
        <li>
          "Fit the book makes it ready for the printer in the pages allowed. It keeps as many of your spreads as it can, removes the rest, and adds new ones. If it finds no way, it changes nothing."
        </li>
        <li>
          "Pin keeps a spread where it is, and Unpin frees it. K does both. Only Undo, Redo and Restore the first draft can move, turn or remove a pinned spread. Pins and Spare labels aren’t printed."
        </li>
        <li>
          "“Only here” is what the book would lose without the selected spread. A spread is labeled Spare if that’s nothing. Of two that are the same, both are spare until one goes."
        </li>
        <li>
          "There’s no map beyond the sheet, so frames stop at its edge. One can still hang over after a turn, a change of scale or in an old save. To mend then says how much of its paper is off the sheet, at the worst edge. That’s only a warning, and the book can still be ready. Drag or nudge the frame to bring it back on."
        </li>
        <li>"Where spreads overlap, click again to reach the next one."</li>
        <li>"A tap is the same as a click. A finger drags a spread once it has gone 10 pixels."</li>
        <li>
          "Tab stops on one frame, which is the selected spread, or else pages 2–3. N and P go from spread to spread."
        </li>
        <li>
          "While the map shows, the arrow keys move the selected spread by a millimeter of paper, or by ten with Shift, whatever you last clicked. On the slider, the two lists, the tabs, the menu or the map itself, they work that control instead."
        </li>
        <li>"Scroll to zoom, or pinch anywhere on the map. Away from the frames, drag to pan."</li>
      </ul>
      <shortcuts.Sheet commands={commands.listed}/>
      <button on.click={on.close()}>"Close"</button>
    </div>
  </dialog.Dialog>
}
