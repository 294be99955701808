// Trails and layouts that are simple enough to work out by hand.
import ./ground { Point }
import ./layout { Layout }
import ./spread { Format, Orientation }
import ./trail { Trail }

// Ten kilometers due east, so that a distance along it is also an x.
pub const straight = Trail.through([Point(0, 5000), Point(4000, 5000), Point(10_000, 5000)])

// Each page runs from 120 m to 2,100 m from its fold, and 1,480 m each way along it.
pub fn laid(spreads: [(Int, Int, Orientation)]) -> Layout {
  var layout = Layout(Format { scale: 20, binding: :glued }, 24)
  for (x, y, orientation) in spreads { layout.add(Point(x, y), orientation) }

  layout
}

// Walks the trail a meter at a time in floats, and shares no geometry with the rules.
pub fn meters_missing(trail: Trail, spreads: [(Int, Int, Orientation)]) -> Int {
  var missing = 0
  for leg in trail.legs {
    for meter in 0..leg.span.length() {
      share = (F64(meter) + 0.5) / F64(leg.span.length())
      x = F64(leg.start.x) + F64(leg.end.x - leg.start.x) * share
      y = F64(leg.start.y) + F64(leg.end.y - leg.start.y) * share
      is_printed = spreads.any(((center_x, center_y, orientation)) => {
        (east, south) = ((x - F64(center_x)).abs(), (y - F64(center_y)).abs())
        (across, along) = if orientation == :upright { (east, south) } else { (south, east) }
        120.0 <= across <= 2100.0 and along <= 1480.0
      })

      if not is_printed { missing += 1 }
    }
  }

  missing
}
