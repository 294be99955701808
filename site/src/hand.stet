// What the pointer and the arrow keys do to the spreads on the map.
import page
import ./desk
import ./rules/ground { Point, sheet }
import ./rules/spread { Spread }

// A press that moves fewer pixels than this is a click, and leaves its spread where it is.
fn click_slack(pressed: PointerEvent) -> F64 {
  if pressed.touch { 10.0 } else { 3.0 }
}

data Grip {
  press: PointerEvent,
  pressed_at: Point,
  spread: Spread,
  was_selected: Bool,
  has_moved: Bool = false,
}

var grip: Grip? = none
var hovered_at: Point? = none

// The spread that a press would pick up.
pub live hovered = if @hovered_at is some(point) { spread_to_pick(point) } else { none }

fn ground_under(event: PointerEvent) -> Point? {
  drawn = try page.rect("#tracing")
  meters_a_pixel = F64(sheet.width()) / drawn.width
  x = try ((event.client_x - drawn.x) * meters_a_pixel).round().to_int()
  y = try ((event.client_y - drawn.y) * meters_a_pixel).round().to_int()
  Point(x, y)
}

// Spreads overlap a lot, so none is on top. The selected one wins, and then the nearest center.
fn spread_to_pick(point: Point) -> Spread? {
  desk.layout.spreads_at(point)
    .min_by(spread => (spread.id != desk.selected?.spread.id, spread.center.distance_to(point)))
}

// Selects a spread, and gives it the keyboard.
pub fn focus(id: Int) {
  desk.select(id)
  Window.focus("spread-{id}")
}

pub fn press(event: PointerEvent) {
  if event.button != 0 or desk.is_carrying { return }

  pressed_at = ground_under(event) else return
  spread = spread_to_pick(pressed_at) else return
  @grip = Grip {
    press: event,
    pressed_at,
    spread,
    was_selected: desk.selected?.spread.id == spread.id,
  }

  desk.pick_up(spread.id)
  focus(spread.id)
}

pub fn hover(event: PointerEvent) { @hovered_at = ground_under(event) }

pub fn move(event: PointerEvent) {
  held = @grip else return
  if event.id != held.press.id { return }
  point = ground_under(event) else return
  pixels = (event.client_x - held.press.client_x).hypot(event.client_y - held.press.client_y)
  if pixels < click_slack(held.press) and not held.has_moved { return }

  desk.carry_to(
    held.spread.center.shifted(point.x - held.pressed_at.x, point.y - held.pressed_at.y)
  )
  @grip = Grip { ..held, has_moved: true }
}

pub fn release(event: PointerEvent) {
  held = let_go(event) else return
  if not desk.is_carrying { return }
  desk.drop()

  // A second click reaches the next spread in a pile.
  pile = desk.layout.spreads_at(held.pressed_at).map(spread => spread.id)
  if held.was_selected and not held.has_moved and pile.find(held.spread.id) is some(index) {
    focus(pile[(index + 1) % pile.size])
  }
}

pub fn cancel(event: PointerEvent) {
  if let_go(event) is not none { desk.put_back() }
}

// Lets go for a second finger, and returns true, unless a spread is being dragged.
pub fn give_way_to_pinch() -> Bool {
  if desk.is_carrying and @grip is some(held) and held.has_moved and not held.spread.is_pinned {
    return false
  }

  @grip = none
  desk.put_back()
  true
}

pub fn leave() { @hovered_at = none }

// Ends the grip and returns it, if it's this pointer's.
fn let_go(event: PointerEvent) -> Grip? {
  if @grip?.press.id == event.id { replace(edit @grip, none) } else { none }
}

// An open menu has the keyboard to itself, even if it doesn't have the focus.
pub fn is_menu_open() -> Bool { page.exists("[role=menu]") }

table heading_of(key: Str) -> (Int, Int)? {
  "ArrowLeft"  => (-1, 0)
  "ArrowRight" => (1, 0)
  "ArrowUp"    => (0, -1)
  "ArrowDown"  => (0, 1)
  else         => none
}

fn is_for_spreads(event: KeyEvent) -> Bool {
  not (event.ctrl or event.alt or event.meta or desk.is_carrying or is_menu_open())
}

// Enter or Space on a frame turns its spread.
pub fn press_on_frame(event: KeyEvent, id: Int) {
  if event.key is not "Enter" | " " or not is_for_spreads(event) { return }
  event.prevent_default()
  desk.select(id)
  desk.turn_selected()
}

// The slider, the two lists, the tabs and the map have their own jobs for the arrows.
const keeps_arrows = ":is(input, select, [role=tab], .zoomable-frame):focus"

// An arrow moves the selected spread by a millimeter of paper, or by ten with Shift.
pub fn press_arrow(event: KeyEvent) {
  (east, south) = heading_of(event.key) else return
  id = desk.selected?.spread.id else return
  if not is_for_spreads(event) or page.exists(keeps_arrows) { return }

  event.prevent_default()
  meters = desk.format.scale * (if event.shift { 10 } else { 1 })
  desk.nudge(id, east * meters, south * meters)
}
