// Trails and layouts that the tests share.
import json { Json }
import ../land/marram_way { route }
import ./ground { Point, sheet }
import ./layout { Allowance, Layout }
import ./planner
import ./spread { Format, Orientation, Spread }
import ./trail { Trail }

// Ten kilometers due east, so that a distance along it is also an x.
pub const straight = Trail.through([Point(0, 5000), Point(4000, 5000), Point(10_000, 5000)])

// The same, but clear of the sheet's edge, so that the planner has room for its margins.
pub const inland = Trail.through([Point(5000, 5000), Point(9000, 5000), Point(15_000, 5000)])

data Save { format: Format, allowance: Allowance, spreads: List<Spread> }
Save is Json

// Adds a spread as a save may have it: with its center on the sheet, though its frame may hang
// over.
pub fn add_saved(edit layout: Layout, near: Point, orientation: Orientation) -> ignorable Int {
  id = (layout.spreads.last()?.id else 0) + 1
  center = Point(near.x.clamp(sheet.left, sheet.right), near.y.clamp(sheet.top, sheet.bottom))
  spreads = layout.spreads + [Spread { id, center, orientation }]
  text = json.encode(Save { format: layout.format, allowance: layout.allowance, spreads })
  layout = json.try_decode<Layout>(text) else panic("it's a good save")
  id
}

// The spreads' ids count from 1.
pub fn saved(format: Format, allowance: Allowance, spreads: [(Int, Int, Orientation)]) -> Layout {
  var layout = Layout(format, allowance)
  for (x, y, orientation) in spreads { add_saved(edit layout, Point(x, y), orientation) }

  layout
}

// Each page runs from 120 m to 2,100 m from its fold, and 1,480 m each way along it.
pub fn laid(spreads: [(Int, Int, Orientation)]) -> Layout {
  saved(Format { scale: 20, binding: :glued }, 24, spreads)
}

// What Lay out afresh makes in this format.
pub fn fresh_book(format: Format) -> Layout {
  var layout = Layout(format, 22)
  planner.fill_gaps(edit layout, route)
  layout
}

// Turns generated numbers into spreads that are anywhere on the sheet.
pub fn scattered(drawn: [(u8, u8, Orientation)]) -> List<(Int, Int, Orientation)> {
  drawn.map(((x, y, orientation)) => (Int(x) * 101, Int(y) * 71, orientation))
}

// Turns generated numbers into spreads that are centered somewhere near the Marram Way.
pub fn near_trail(drawn: [(u8, i8, i8, Orientation)]) -> List<(Int, Int, Orientation)> {
  drawn.map(((along, east, south, orientation)) => {
    point = route.trail.point_at(route.trail.length * along / 255)
    (point.x + Int(east) * 10, point.y + Int(south) * 10, orientation)
  })
}

// Walks the trail a meter at a time in floats, and shares no geometry with the rules.
pub fn meters_missing(trail: Trail, spreads: [(Int, Int, Orientation)]) -> Int {
  var missing = 0
  for leg in trail.legs {
    for meter in 0..leg.span.length() {
      share = (F64(meter) + 0.5) / F64(leg.span.length())
      x = F64(leg.start.x) + F64(leg.end.x - leg.start.x) * share
      y = F64(leg.start.y) + F64(leg.end.y - leg.start.y) * share
      is_printed = spreads.any(((center_x, center_y, orientation)) => {
        (east, south) = ((x - F64(center_x)).abs(), (y - F64(center_y)).abs())
        (across, along) = if orientation == :upright { (east, south) } else { (south, east) }
        120.0 <= across <= 2100.0 and along <= 1480.0
      })

      if not is_printed { missing += 1 }
    }
  }

  missing
}
