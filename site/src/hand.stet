// What the mouse, a pen and fingers do on the map. Every gesture is decided here:
// - A press on a frame grips its spread. That's a tap, or a click, until it goes far enough to be a
//   drag.
// - A second finger makes a pinch, wherever it lands, unless a spread is being dragged.
// - The viewport pans and zooms by itself, with the presses that aren't kept from it.
import page
import extra/zoomable { Zoom }
import ./desk
import ./rules/ground { Point, sheet }
import ./rules/spread { Spread }
import ./views/viewport

// What a press has landed on. It's also reported as `:anywhere`, which by then changes nothing.
pub type Target = frame | turn_handle | bare_sheet | anywhere

type Gesture = tap | drag

data Grip {
  press: PointerEvent,
  pressed_at: Point,
  spread: Spread,
  was_selected: Bool,
  gesture: Gesture = :tap,
}

var grip: Grip? = none
var fingers = Set<Int>()
var hovered_at: Point? = none

// The view to go back to after each event, while the fingers belong to a spread.
var held_view: Zoom? = none

// The spread that a press would pick up.
pub live hovered = if @hovered_at is some(point) { spread_to_pick(point) } else { none }

pub fn press(event: PointerEvent, target: Target) {
  if event.touch { @fingers.add(event.id) }
  if target == :frame { take_grip(event) }
  if target == :bare_sheet and not desk.is_carrying { desk.select(none) }

  if event.touch and @fingers.size > 1 and not is_dragging() {
    begin_pinch()
  } else if target is :frame | :turn_handle {
    keep_from_viewport(event)
  }
}

pub fn move(event: PointerEvent) {
  hold_view()
  held = @grip else return
  if event.id != held.press.id { return }
  point = ground_under(event) else return
  if held.gesture == :tap and not is_far_enough_to_drag(held.press, event) { return }

  desk.carry_to(
    held.spread.center.shifted(point.x - held.pressed_at.x, point.y - held.pressed_at.y)
  )
  @grip = Grip { ..held, gesture: :drag }
}

pub fn release(event: PointerEvent) {
  held = lift(event) else return
  if not desk.is_carrying { return }
  desk.drop()
  if held.gesture == :tap and held.was_selected { focus_next_in_pile(held) }
}

pub fn cancel(event: PointerEvent) {
  if lift(event) is not none { desk.put_back() }
}

// A finger that was on the map when it last went was never heard to lift.
pub fn forget_fingers() {
  @fingers = Set()
  @held_view = none
}

pub fn hover(event: PointerEvent) { @hovered_at = ground_under(event) }

pub fn leave() { @hovered_at = none }

// Selects a spread, and gives it the keyboard.
pub fn focus(id: Int) {
  desk.select(id)
  Window.focus("spread-{id}")
}

pub fn turn(id: Int) {
  focus(id)
  desk.turn_selected()
}

fn take_grip(event: PointerEvent) {
  if event.button != 0 or desk.is_carrying { return }

  pressed_at = ground_under(event) else return
  spread = spread_to_pick(pressed_at) else return
  @grip = Grip {
    press: event,
    pressed_at,
    spread,
    was_selected: desk.selected?.spread.id == spread.id,
  }

  desk.pick_up(spread.id)
  focus(spread.id)
}

fn is_far_enough_to_drag(pressed: PointerEvent, now: PointerEvent) -> Bool {
  pixels = (now.client_x - pressed.client_x).hypot(now.client_y - pressed.client_y)
  pixels >= if pressed.touch { 10.0 } else { 3.0 }
}

// A grip outlasts a drag that's called off, and drags nothing if its spread is pinned.
fn is_dragging() -> Bool {
  desk.is_carrying and @grip is some(held) and held.gesture == :drag and not held.spread.is_pinned
}

fn begin_pinch() {
  @grip = none
  @held_view = none
  desk.put_back()
}

// Any finger may become half of a pinch, so the viewport has to hear them all. What it does with
// this one is taken back instead.
fn keep_from_viewport(event: PointerEvent) {
  if event.touch { @held_view = viewport.zoom } else { event.stop_propagation() }
}

fn hold_view() {
  if @held_view is some(held) { viewport.go_back_to(held) }
}

// Forgets a pointer, and returns its grip if it had one.
fn lift(event: PointerEvent) -> Grip? {
  hold_view()
  _ = @fingers.swap_remove(event.id)
  if @fingers.size == 0 { @held_view = none }
  if @grip?.press.id == event.id { replace(edit @grip, none) } else { none }
}

fn focus_next_in_pile(held: Grip) {
  pile = desk.layout.spreads_at(held.pressed_at).map(spread => spread.id)
  if pile.find(held.spread.id) is some(index) { focus(pile[(index + 1) % pile.size]) }
}

fn ground_under(event: PointerEvent) -> Point? {
  drawn = try page.rect("#tracing")
  meters_a_pixel = F64(sheet.width()) / drawn.width
  x = try ((event.client_x - drawn.x) * meters_a_pixel).round().to_int()
  y = try ((event.client_y - drawn.y) * meters_a_pixel).round().to_int()
  Point(x, y)
}

// Spreads overlap a lot, so none is on top. The selected one wins, and then the nearest center.
fn spread_to_pick(point: Point) -> Spread? {
  desk.layout.spreads_at(point)
    .min_by(spread => (spread.id != desk.selected?.spread.id, spread.center.distance_to(point)))
}
