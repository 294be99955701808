// The survey sheet, with the spreads on it.
import extra/zoomable { Zoom, Zoomable }
import ../desk
import ../hand
import ../land/labels { Labels }
import ../rules/ground { Point, sheet }
import ../rules/spread { Spread }
import ./frames { Continuations, Folios, Frame, Tags }
import ./margins { Margins }
import ./places { Gaps, Places }

var zoom = Zoom()

// Any finger may become half of a pinch, so Zoomable has to hear them all. While they belong to a
// spread, `held_at` is the view to go back to after each event that it hears.
var fingers = Set<Int>()
var held_at: Zoom? = none

// It stops at the sheet's edges, so nothing moves while the whole sheet shows.
pub fn pan_to(point: Point) {
  half_view = 0.5 / @zoom.scale
  x = (F64(point.x) / F64(sheet.width())).clamp(half_view, 1.0 - half_view)
  y = (F64(point.y) / F64(sheet.height())).clamp(half_view, 1.0 - half_view)
  @zoom = Zoom(scale: @zoom.scale, x: x, y: y)
}

pub fn zoom_to(point: Point) {
  @zoom = Zoom(scale: max(@zoom.scale, 2.0))
  pan_to(point)

  // On a phone, the map may have been scrolled away.
  Window.scroll_into_view("map")
}

// This press is for a spread, so it mustn't pan or zoom the map.
fn hold_map(event: PointerEvent) {
  if event.touch { @held_at = @zoom } else { event.stop_propagation() }
}

fn keep_still() {
  if @held_at is some(held) { @zoom = held }
}

fn land(event: PointerEvent) {
  if not event.touch { return }
  @fingers.add(event.id)
  if @fingers.size > 1 and hand.give_way_to_pinch() { @held_at = none }
}

fn lift(event: PointerEvent) {
  keep_still()
  _ = @fingers.swap_remove(event.id)
  if @fingers.size == 0 { @held_at = none }
}

// A finger that was on the map when it last went was never heard to lift.
fn forget_fingers() {
  @fingers = Set()
  @held_at = none
}

pub view MapTable() {
  // An element that heard both presses and moves would take the pointer away from Zoomable.
  <div class="around-map" on.mount={forget_fingers()} on.pointerdown={land(event)}>
    <Zoomable
      id="map"
      label="Map"
      class="map"
      zoom={edit @zoom}
      most={6.0}
      fills
      wheel_zooms
      on.pointermove={
        keep_still()
        hand.move(event)
      }
      on.pointerup={
        lift(event)
        hand.release(event)
      }
      on.pointercancel={
        lift(event)
        hand.cancel(event)
      }
    >
      // Lines and lettering grow less than the land does, so zooming in makes room between them.
      <div class="sheet" class.whole={@zoom.scale < 1.5} style.--shrink={@zoom.scale.pow(-0.7)}>
        <svg class="land" viewBox="0 0 {sheet.width()} {sheet.height()}" aria-hidden="true">
          <use href="#landscape"/>
          <use href="#trail"/>
          <Margins/>
        </svg>
        <Tracing/>
      </div>
    </Zoomable>
  </div>
}

// This is apart from the landscape, so that a drag doesn't repaint all those lines.
view Tracing() {
  <svg
    id="tracing"
    viewBox="0 0 {sheet.width()} {sheet.height()}"
    role="group"
    aria-label="Spreads"
    on.pointerdown={if event.target_is_self and not desk.is_carrying { desk.select(none) }}
  >
    <Frames/>
    <g class="markings">
      for labels in desk.labeled if labels.opening != desk.selected key labels.opening.spread.id {
        <FrameLabels labels={labels}/>
      }
      <Gaps/>
      <Places/>
      if desk.selected_labels is some(labels) { <FrameLabels labels={labels} class="selected"/> }
      for labels in desk.labeled key labels.opening.spread.id {
        <Tags labels={labels} class.selected={labels.opening == desk.selected}/>
      }
    </g>
    if desk.selected is some(opening) and not opening.spread.is_pinned {
      <TurnHandle spread={opening.spread}/>
    }
  </svg>
}

view FrameLabels(labels: Labels, ...g) {
  <g class="labels" aria-hidden="true" ...>
    <Continuations labels={labels}/>
    <Folios labels={labels}/>
  </g>
}

// This is for the pointer. The keyboard has T, and the button in the side panel.
view TurnHandle(spread: Spread) {
  frame = spread.frame(desk.format)

  <g
    class="turn-handle selected"
    transform="translate({frame.right} {frame.top})"
    aria-hidden="true"
    role="presentation"
    data-tip="Turn"
    on.mousedown={event.prevent_default()}
    on.pointerdown={hold_map(event)}
    on.click={
      hand.focus(spread.id)
      desk.turn_selected()
    }
  >
    <circle class="pixels" r="12"/>
    <path class="pixels" d="M5.6 1.5A5.8 5.8 0 1 1 4.6 -3.5M5.6 -6.5v4h-4"/>
  </g>
}

view Frames() {
  // A frame is selected when it gets the focus, so Tab stops at just this one.
  live tab_stop = desk.selected else desk.openings.first()

  // The browser would give the focus to the frame on top, which may not be the one that's picked.
  // After a tap it would click whatever is then under the finger, which may be the turn handle.
  <g
    class="frames"
    class.carrying={desk.is_carrying}
    class.held-fast={hand.hovered?.is_pinned == true}
    on.mousedown={event.prevent_default()}
    on.touchend={event.prevent_default()}
    on.pointerdown={
      hold_map(event)
      hand.press(event)
    }
    on.pointermove={hand.hover(event)}
    on.pointerleave={hand.leave()}
  >
    // These stay in one order as they're renumbered, since a frame that's moved loses the focus.
    for opening in desk.openings.sorted_by(it => it.spread.id) key opening.spread.id {
      id = opening.spread.id
      <Frame
        opening={opening}
        id="spread-{id}"
        class.selected={opening == desk.selected}
        class.hovered={id == hand.hovered?.id}
        role="button"
        tabindex={if opening == @tab_stop { 0 } else { -1 }}
        on.focus={desk.select(id)}
        on.keydown={hand.press_on_frame(event, id)}
        on.keyup={if event.key == "Tab" { pan_to(opening.spread.center) }}
      />
    }
  </g>
}
