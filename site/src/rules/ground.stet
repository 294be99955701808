// Positions on the ground, in whole meters east and south of the survey sheet's top left corner.
// Whole numbers keep "on the page" and "off the page" exact, with no rounding between them.
import json { Json }

pub data Point { x: Int, y: Int }
pub Point is Json

// A rectangle of ground, which includes its edges.
pub data Area { left: Int, top: Int, right: Int, bottom: Int }

pub const sheet = Area { left: 0, top: 0, right: 27_000, bottom: 19_000 }

pub fn Point.new(x: Int, y: Int) -> Point { Point { x, y } }

pub fn Point.shifted(self, east: Int, south: Int) -> Point { Point(@x + east, @y + south) }

pub fn Point.distance_to(self, other: Point) -> Size {
  F64(other.x - @x).hypot(F64(other.y - @y)).round().to_int() else panic("a distance is finite")
}

// The smallest area that has `margin` to spare on every side of the points.
pub fn Area.around(points: [Point], margin: Int) -> Area {
  require not points.is_empty()
  claim every point in points {
    result.left + margin <= point.x <= result.right - margin
      and result.top + margin <= point.y <= result.bottom - margin
  }

  claim any point in points { point.x == result.left + margin }
  claim any point in points { point.y == result.top + margin }
  claim any point in points { point.x == result.right - margin }
  claim any point in points { point.y == result.bottom - margin }

  var low = points[0], high = points[0]
  for point in points {
    low = Point(min(low.x, point.x), min(low.y, point.y))
    high = Point(max(high.x, point.x), max(high.y, point.y))
  }

  Area { left: low.x, top: low.y, right: high.x, bottom: high.y }.grown(margin)
}

pub fn Area.grown(self, margin: Int) -> Area {
  Area {
    left: @left - margin,
    top: @top - margin,
    right: @right + margin,
    bottom: @bottom + margin,
  }
}

pub fn Area.center(self) -> Point { Point((@left + @right) / 2, (@top + @bottom) / 2) }

pub fn Area.width(self) -> Int { @right - @left }

pub fn Area.height(self) -> Int { @bottom - @top }

pub fn Area.has(self, point: Point) -> Bool {
  @left <= point.x <= @right and @top <= point.y <= @bottom
}

pub fn Area.contains(self, other: Area) -> Bool {
  claim if other.left <= other.right and other.top <= other.bottom {
    result == (@has(Point(other.left, other.top)) and @has(Point(other.right, other.bottom)))
  }

  @left <= other.left and other.right <= @right and @top <= other.top and other.bottom <= @bottom
}

// Two areas that only share an edge don't overlap.
pub fn Area.overlaps(self, other: Area) -> Bool {
  claim if every area in [self, other] { area.left < area.right and area.top < area.bottom } {
    result
      == (max(@left, other.left) < min(@right, other.right)
        and max(@top, other.top) < min(@bottom, other.bottom))
  }

  @left < other.right and other.left < @right and @top < other.bottom and other.top < @bottom
}
