// Trails and layouts that are simple enough to work out by hand.
import ./ground { Point }
import ./layout { Layout }
import ./spread { Format, Orientation }
import ./trail { Trail }

// Ten kilometers due east, so that a distance along it is also an x.
pub const straight = Trail.through([Point(0, 5000), Point(4000, 5000), Point(10_000, 5000)])

// Each page runs from 120 m to 2,100 m from its fold, and 1,480 m each way along it.
pub fn laid(spreads: [(Int, Int, Orientation)]) -> Layout {
  var layout = Layout(Format { scale: 20, binding: :glued }, 24)
  for (x, y, orientation) in spreads { layout.add(Point(x, y), orientation) }

  layout
}
