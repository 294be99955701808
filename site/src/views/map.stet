// The survey sheet, with the spreads on it.
import ../desk
import ../hand
import ../keys
import ../land/labels { Labels }
import ../rules/ground { sheet }
import ../rules/spread { Spread }
import ./frames { ArrowsBesideTrail, Folios, Frame, Tags }
import ./margins { Margins }
import ./places { Gaps, Places }
import ./viewport { Viewport }

pub view MapTable() {
  live scale = viewport.zoom.scale

  // An element that heard both presses and moves would take the pointer away from the viewport.
  <div
    class="around-map"
    on.mount={hand.forget_fingers()}
    on.pointerdown={hand.press(event, :anywhere)}
  >
    <Viewport
      class="map"
      on.pointermove={hand.move(event)}
      on.pointerup={hand.release(event)}
      on.pointercancel={hand.cancel(event)}
    >
      // Lines and lettering grow less than the land does, so zooming in makes room between them.
      <div class="sheet" class.whole={@scale < 1.5} style.--shrink={@scale.pow(-0.7)}>
        <svg class="land" viewBox="0 0 {sheet.width()} {sheet.height()}" aria-hidden="true">
          <use href="#landscape"/>
          <use href="#trail"/>
          <Margins/>
        </svg>
        <Tracing/>
      </div>
    </Viewport>
  </div>
}

// This is apart from the landscape, so that a drag doesn't repaint all those lines.
view Tracing() {
  <svg
    id="tracing"
    viewBox="0 0 {sheet.width()} {sheet.height()}"
    role="group"
    aria-label="Spreads"
    on.pointerdown={if event.target_is_self { hand.press(event, :bare_sheet) }}
  >
    <Frames/>
    <g class="markings">
      for labels in desk.labeled if labels.opening != desk.selected key labels.opening.spread.id {
        <FrameLabels labels={labels}/>
      }
      <Gaps/>
      <Places/>
      if desk.selected_labels is some(labels) { <FrameLabels labels={labels} class="selected"/> }
      for labels in desk.labeled key labels.opening.spread.id {
        <Tags labels={labels} class.selected={labels.opening == desk.selected}/>
      }
    </g>
    if desk.selected is some(opening) and not opening.spread.is_pinned {
      <TurnHandle spread={opening.spread}/>
    }
  </svg>
}

view FrameLabels(labels: Labels, ...g) {
  <g class="labels" aria-hidden="true" ...>
    <ArrowsBesideTrail labels={labels}/>
    <Folios labels={labels}/>
  </g>
}

// This is for the pointer. The keyboard has T, and the button in the side panel.
view TurnHandle(spread: Spread) {
  frame = spread.frame(desk.format)

  <g
    class="turn-handle selected"
    transform="translate({frame.right} {frame.top})"
    aria-hidden="true"
    role="presentation"
    data-tip="Turn"
    on.mousedown={event.prevent_default()}
    on.pointerdown={hand.press(event, :turn_handle)}
    on.click={hand.turn(spread.id)}
  >
    <circle class="pixels" r="12"/>
    <path class="pixels" d="M5.6 1.5A5.8 5.8 0 1 1 4.6 -3.5M5.6 -6.5v4h-4"/>
  </g>
}

view Frames() {
  // A frame is selected when it gets the focus, so Tab stops at just this one.
  live tab_stop = desk.selected else desk.openings.first()

  // The browser would give the focus to the frame on top, which may not be the one that's picked.
  // After a tap it would click whatever is then under the finger, which may be the turn handle.
  <g
    class="frames"
    class.carrying={desk.is_carrying}
    class.held-fast={hand.hovered?.is_pinned == true}
    on.mousedown={event.prevent_default()}
    on.touchend={event.prevent_default()}
    on.pointerdown={hand.press(event, :frame)}
    on.pointermove={hand.hover(event)}
    on.pointerleave={hand.leave()}
  >
    // These stay in one order as they're renumbered, since a frame that's moved loses the focus.
    for opening in desk.openings.sorted_by(it => it.spread.id) key opening.spread.id {
      id = opening.spread.id
      <Frame
        opening={opening}
        id="spread-{id}"
        class.selected={opening == desk.selected}
        class.hovered={id == hand.hovered?.id}
        role="button"
        tabindex={if opening == @tab_stop { 0 } else { -1 }}
        on.focus={desk.select(id)}
        on.keyup={keys.release_on_frame(event, opening.spread)}
      />
    }
  </g>
}
