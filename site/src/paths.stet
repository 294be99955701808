// The `d` attributes of SVG paths.
import ./rules/ground { Point }

// Each step is written relative to the one before, which keeps a long line's text short.
pub fn through(points: [Point]) -> Text {
  start = points.first() else return ""
  var path = "M{start.x} {start.y}"
  for i in 1..points.size {
    path.add("l{points[i].x - points[i - 1].x} {points[i].y - points[i - 1].y}")
  }

  path
}

expect through([Point(10, 20), Point(15, 18), Point(15, 30)]) == "M10 20l5 -2l0 12"
