// A two-page spread, and the ground that it shows.
import json { Json }
import ./ground { Area, Point, sheet }

// The pages are A6, and the map runs to their edges.
pub const page_width_mm = 105
pub const page_height_mm = 148

pub const closest_scale = 15
pub const widest_scale = 40

// Meters of ground to a millimeter of paper, so 25 is 1:25,000.
pub type Scale = Int where closest_scale <= it <= widest_scale

// `lost_mm` is how much of each page the binding swallows.
pub table Binding | label: Str | lost_mm: Int {
  sewn            | "Sewn"     | 3
  glued           | "Glued"    | 6
  wire            | "Wire"     | 10
}

pub Binding is Json

// What all the spreads of a book have in common.
pub data Format { scale: Scale, binding: Binding }
pub Format is Json

pub fn Format.ratio(self) -> Text { "1:{(@scale * 1000).with_commas()}" }

// An upright spread has its pages side by side. A sideways one has one above the other.
pub type Orientation = upright | sideways
pub Orientation is Json

// The first page is the western one of an upright spread, and the northern one of a sideways one.
pub type Side = first | second

pub data Spread { key id: Int, center: Point, orientation: Orientation, is_pinned: Bool = false }
  where sheet.has(center)

pub Spread is Json

// The ground between two lines that are parallel to the fold, and these distances from it on paper.
fn Spread.band(self, scale: Scale, from_mm: Int, to_mm: Int) -> Area {
  (from, to, reach) = (from_mm * scale, to_mm * scale, page_height_mm / 2 * scale)
  Point { x, y } = @center
  match @orientation {
    :upright => Area { left: x + from, right: x + to, top: y - reach, bottom: y + reach }
    :sideways => Area { left: x - reach, right: x + reach, top: y + from, bottom: y + to }
  }
}

// Both pages, and the binding strip between them.
pub fn Spread.frame(self, format: Format) -> Area {
  spec long = 210 * format.scale
  spec short = 148 * format.scale
  claim result.left + result.right == 2 * @center.x and result.top + result.bottom == 2 * @center.y
  claim result.right - result.left == if @orientation == :upright { long } else { short }
  claim result.bottom - result.top == if @orientation == :upright { short } else { long }

  @band(format.scale, -page_width_mm, page_width_mm)
}

// A frame that just touches the sheet's edge is on it.
pub fn Spread.is_on_sheet(self, format: Format) -> Bool {
  // None of its paper is left empty.
  claim if result {
    every point: Point { sheet.has(point) or not @frame(format).has(point) }
  }

  claim result == (@overhang_mm(format) == 0)

  sheet.contains(@frame(format))
}

// How many millimeters of paper are off the sheet at the frame's worst edge, rounded up.
pub fn Spread.overhang_mm(self, format: Format) -> Int {
  claim result >= 0 and sheet.grown(result * format.scale).contains(@frame(format))
  claim result == 0 or not sheet.grown((result - 1) * format.scale).contains(@frame(format))

  Area { left, top, right, bottom } = @frame(format)
  east_west = max(sheet.left - left, right - sheet.right)
  north_south = max(sheet.top - top, bottom - sheet.bottom)
  max(0, max(east_west, north_south)).ceil_div(format.scale)
}

// Everywhere that a spread can be centered, if its frame is to be on the sheet.
pub fn centers_on_sheet(orientation: Orientation, format: Format) -> Area {
  claim every spread: Spread {
    if spread.orientation == orientation { result.has(spread.center) == spread.is_on_sheet(format) }
  }

  reach = Spread { id: 0, center: Point(0, 0), orientation }.frame(format)
  Area {
    left: sheet.left - reach.left,
    top: sheet.top - reach.top,
    right: sheet.right - reach.right,
    bottom: sheet.bottom - reach.bottom,
  }
}

// The nearest center to `point` that leaves a frame on the sheet. Each axis stops separately.
pub fn nearest_center(point: Point, orientation: Orientation, format: Format) -> Point {
  claim sheet.has(result) and Spread { id: 0, center: result, orientation }.is_on_sheet(format)
  claim every other: Spread {
    if other.orientation == orientation and other.is_on_sheet(format) {
      (result.x - point.x).abs() <= (other.center.x - point.x).abs()
        and (result.y - point.y).abs() <= (other.center.y - point.y).abs()
    }
  }

  Area { left, top, right, bottom } = centers_on_sheet(orientation, format)
  Point(point.x.clamp(left, right), point.y.clamp(top, bottom))
}

// How far east of an upright spread's fold a point is, or how far south of a sideways one's.
spec fn past_fold(spread: Spread, point: Point) -> Int {
  match spread.orientation {
    :upright => point.x - spread.center.x
    :sideways => point.y - spread.center.y
  }
}

spec fn meters_lost(format: Format) -> Int { format.binding.lost_mm * format.scale }

pub fn Spread.strip(self, format: Format) -> Area {
  claim every point: Point {
    result.has(point)
      == (@frame(format).has(point) and past_fold(self, point).abs() <= meters_lost(format))
  }

  @band(format.scale, -format.binding.lost_mm, format.binding.lost_mm)
}

// The part of one page that can be read.
pub fn Spread.page(self, format: Format, side: Side) -> Area {
  claim every point: Point {
    from_fold = if side == :first { -past_fold(self, point) } else { past_fold(self, point) }
    result.has(point) == (@frame(format).has(point) and from_fold >= meters_lost(format))
  }

  match side {
    :first => @band(format.scale, -page_width_mm, -format.binding.lost_mm)
    :second => @band(format.scale, format.binding.lost_mm, page_width_mm)
  }
}

// A point that's exactly on the fold belongs to the first page.
pub fn Spread.side_of(self, point: Point) -> Side {
  claim (result == :first) == (past_fold(self, point) <= 0)
  claim every format: Format {
    if @shows(format, point) { @page(format, result).has(point) }
  }

  is_past_fold = if @orientation == :upright { point.x > @center.x } else { point.y > @center.y }
  if is_past_fold { :second } else { :first }
}

// The very edge of the strip can still be read.
pub spec fn is_swallowed(spread: Spread, format: Format, point: Point) -> Bool {
  past_fold(spread, point).abs() < meters_lost(format)
}

pub fn Spread.shows(self, format: Format, point: Point) -> Bool {
  claim result == (@frame(format).has(point) and not is_swallowed(self, format, point))

  // Nothing is lost from a frame except under the strip that's shaded.
  claim if @frame(format).has(point) and not result { @strip(format).has(point) }

  @page(format, :first).has(point) or @page(format, :second).has(point)
}
