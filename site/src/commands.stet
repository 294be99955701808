// What the buttons and the keyboard can ask for.
import worker
import widgets/shortcuts
import widgets/toasts
import ./desk
import ./hand
import ./land/marram_way { route }
import ./rules/fitting
import ./views/viewport

pub table Command | label: Str                | keys: Str {
  add             | "Add a spread"            | "a"
  turn            | "Turn"                    | "t"
  remove          | "Remove"                  | "delete"
  pin             | "Pin"                     | "k"
  unpin           | "Unpin"                   | "k"
  next            | "Next spread"             | "n"
  previous        | "Previous spread"         | "p"
  let_go          | "Put back, or deselect"   | "escape"
  fill_gaps       | "Fill the gaps"           | "f"
  fit             | "Fit the book"            | ""
  lay_out         | "Lay out afresh"          | ""
  clear           | "Remove every spread"     | ""
  restore         | "Restore the first draft" | ""
  undo            | "Undo"                    | "mod+z"
  redo            | "Redo"                    | "mod+shift+z"
}

fn shortcut(command: Command) -> shortcuts.Command<Command> {
  shortcuts.Command { id: command, label: command.label, keys: command.keys }
}

pub const listed = Command.all.map(shortcut)

// The key that's marked "delete" on a Mac sends Backspace.
pub live available = (
  listed + [shortcuts.Command { ..shortcut(:remove), keys: "backspace" }]
).filter(entry => can_run(entry.id))

pub live is_fitting = fit_book.running

pub fn can_run(command: Command) -> Bool {
  match command {
    :add | :lay_out | :restore => true
    :turn | :remove | :pin => desk.selected?.spread.is_pinned == false
    :unpin => desk.selected?.spread.is_pinned == true
    :let_go => desk.selected is not none
    :next | :previous | :clear => not desk.openings.is_empty()
    :fill_gaps => not desk.readiness.loses_nothing()
    :fit => not desk.readiness.is_ready() and not @is_fitting
    :undo => desk.can_undo
    :redo => desk.can_redo
  }
}

pub fn run(command: Command) {
  // A spread can be turned while it's carried. Anything else calls the drag off, and for Escape
  // and Undo that's all there is to do.
  if desk.is_carrying and command != :turn {
    desk.put_back()
    if command is :let_go | :undo { return }
  }

  match command {
    :add => go_to(desk.add())
    :turn => desk.turn_selected()
    :remove => desk.remove_selected()
    :pin => desk.set_selected_pinned(true)
    :unpin => desk.set_selected_pinned(false)
    :next => select_neighbor(1)
    :previous => select_neighbor(-1)
    :let_go => desk.select(none)
    :fill_gaps => fill_gaps()
    :fit => fit_book()
    :lay_out => desk.lay_out_afresh()
    :clear => desk.clear()
    :restore => desk.restore_first_draft()
    :undo => desk.undo()
    :redo => desk.redo()
  }
}

fn fill_gaps() {
  added = desk.fill_gaps()
  toasts.show("Added {added.with_noun("spread", "spreads")}, and moved none.")
}

action fit_book() {
  skip if running

  // If the worker's script can't be loaded, the page does the work itself.
  was = desk.newest_layout()
  outcome = await worker.run(() => fitting.fit(was, route)) else fitting.fit(was, route)
  if desk.newest_layout() != was {
    toasts.show("The book changed while it was being fitted. Try again.", kind: :warning)
  } else if outcome is :fitted(now) {
    desk.replace_layout(now)
    toasts.show(outcome.in_words(was))
  } else {
    toasts.show(outcome.in_words(was), kind: :warning, duration: 15s)
  }
}

// Selects the next spread or the one before, and goes round at the ends.
fn select_neighbor(step: Int) {
  count = desk.openings.size
  from = desk.selected?.number else (if step > 0 { 0 } else { count + 1 })
  go_to(desk.openings[(from - 1 + step).floor_mod(count)].spread.id)
}

pub fn go_to(id: Int) {
  spread = desk.layout.find(id) else return
  viewport.pan_to(spread.center)
  hand.focus(id)
}
