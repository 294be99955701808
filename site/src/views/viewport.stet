// Which part of the sheet is in view.
import extra/zoomable { Zoom, Zoomable }
import ../rules/ground { Point, sheet }

pub var zoom = Zoom()

pub fn go_back_to(earlier: Zoom) { @zoom = earlier }

// It stops at the sheet's edges, so nothing moves while the whole sheet shows.
pub fn pan_to(point: Point) {
  half_view = 0.5 / @zoom.scale
  x = (F64(point.x) / F64(sheet.width())).clamp(half_view, 1.0 - half_view)
  y = (F64(point.y) / F64(sheet.height())).clamp(half_view, 1.0 - half_view)
  @zoom = Zoom(scale: @zoom.scale, x: x, y: y)
}

pub fn zoom_to(point: Point) {
  @zoom = Zoom(scale: max(@zoom.scale, 2.0))
  pan_to(point)

  // On a phone, the map may have been scrolled away.
  Window.scroll_into_view("map")
}

// It pans and zooms with whatever presses, wheels and keys it hears.
pub view Viewport(children: view(), ...div) {
  <Zoomable id="map" label="Map" zoom={edit @zoom} most={6.0} fills wheel_zooms ...>
    children()
  </Zoomable>
}
