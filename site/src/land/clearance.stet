// Where a label can go without hiding the trail or a place's name.
import ../rules/findings { Place }
import ../rules/ground { Point }
import ./marram_way { route }
import ./names { usual_bearing }

const busy_points =
  route.trail.legs.chunks(4).map(legs => legs[0].start) + route.places.flat_map(under_name)

// A few of the points that a place and its name cover while the whole sheet shows.
fn under_name(place: Place) -> List<Point> {
  offsets = match usual_bearing(place.name) {
    :north => [(0, 0), (-500, -550), (500, -550)]
    :south => [(0, 0), (-500, 550), (500, 550)]
    :east => [(0, 0), (900, 0), (1800, 0)]
    :west => [(0, 0), (-900, 0), (-1800, 0)]
  }

  offsets.map(((east, south)) => place.point.shifted(east, south))
}

// The distance to the nearest thing that shouldn't be hidden.
pub fn room_at(point: Point) -> Int {
  busy_points.map(busy => busy.distance_to(point)).min() else panic("the trail has points")
}
