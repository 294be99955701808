// What the keyboard does. The page hands every key to `press`.
import page
import widgets/menus
import widgets/shortcuts
import ./commands
import ./desk
import ./rules/spread { Spread }
import ./views/viewport

// The slider, the two lists, the tabs and the map have their own jobs for the arrow keys.
const keeps_arrow_keys = ":is(input, select, [role=tab], .zoomable-frame):focus"

var listener = shortcuts.Listener()

pub fn press(event: KeyEvent, is_map_showing: Bool) {
  // An open menu has the keyboard to itself, even if it doesn't have the focus.
  if page.exists("[role=menu]") {
    if event.key == "Escape" { menus.close_menu() }
    return
  }

  if @listener.press(event, commands.available) is some(command) {
    commands.run(command)
    return
  }

  if not is_map_showing or desk.is_carrying or event.ctrl or event.alt or event.meta { return }
  match event.key {
    "Enter" | " " => turn_focused(event)
    "ArrowLeft" => nudge_selected(event, -1, 0)
    "ArrowRight" => nudge_selected(event, 1, 0)
    "ArrowUp" => nudge_selected(event, 0, -1)
    "ArrowDown" => nudge_selected(event, 0, 1)
    else => {}
  }
}

// Tab goes down where the focus was, so a frame that it reaches only hears it come up.
pub fn release_on_frame(event: KeyEvent, spread: Spread) {
  if event.key == "Tab" { viewport.pan_to(spread.center) }
}

// A frame keeps the focus after Escape, so this may not be the selected one.
fn turn_focused(event: KeyEvent) {
  focused = desk.layout.spreads.first_where(it => page.exists("#spread-{it.id}:focus")) else return
  event.prevent_default()
  desk.select(focused.id)
  desk.turn_selected()
}

// It goes a millimeter of paper, or ten with Shift.
fn nudge_selected(event: KeyEvent, east: Int, south: Int) {
  id = desk.selected?.spread.id else return
  if page.exists(keeps_arrow_keys) { return }

  event.prevent_default()
  meters = desk.format.scale * (if event.shift { 10 } else { 1 })
  desk.nudge(id, east * meters, south * meters)
}
