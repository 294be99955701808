// The survey sheet, with the spreads on it.
import extra/zoomable { Zoom, Zoomable }
import ../desk
import ../rules/ground { sheet }
import ./frames { Continuations, Folios, Frame }
import ./landscape { Landscape }
import ./margins { Margins }
import ./places { Gaps, Places }

pub view MapTable() {
  var zoom = Zoom()

  // Lines and lettering grow less than the land does, so zooming in makes room between them.
  <Zoomable label="Map" class="map" zoom={edit @zoom} most={6.0} fills wheel_zooms>
    <div class="sheet" style.--shrink={@zoom.scale.pow(-0.7)}>
      <svg class="land" viewBox="0 0 {sheet.width()} {sheet.height()}" aria-hidden="true">
        <Landscape/>
        <Margins/>
      </svg>
      <Tracing/>
    </div>
  </Zoomable>
}

// This is apart from the landscape, so that a drag doesn't repaint all those lines.
view Tracing() {
  <svg
    id="tracing"
    viewBox="0 0 {sheet.width()} {sheet.height()}"
    role="group"
    aria-label="Spreads"
  >
    for opening in desk.openings key opening.spread.id { <Frame opening={opening}/> }
    <g class="markings">
      for opening in desk.openings key opening.spread.id {
        <g class="tags">
          <Continuations opening={opening}/>
          <Folios opening={opening}/>
        </g>
      }
      <Gaps/>
      <Places/>
    </g>
  </svg>
}
