// Places each spread's page numbers and continuation arrows, so that they hide as little as they
// can of the trail, the place names and each other.
import ../rules/arrow_placement { SidedArrow }
import ../rules/book { Opening }
import ../rules/continuations { Arrow, Run }
import ../rules/ground { Area, Point }
import ../rules/lettering { Caption }
import ../rules/spread { Format, Side, Spread }
import ./marram_way { captions, route }

pub data Labels { opening: Opening, folios_at: Point, arrows: List<SidedArrow> }

// The lengths here are meters, and suit the size that labels have while the whole sheet shows.
const ample_room = 900
const arrow_setback = 400
const arrow_offset = 450
const folio_setback = 260

const always_busy =
  route.trail.legs.chunks(4).map(legs => legs[0].start) + captions.flat_map(busy_points)

pub fn place_all(openings: [Opening], runs: [Run], format: Format) -> List<Labels> {
  var busy = copy always_busy, placed = List<Labels>()

  // The arrows go first, since they have less choice.
  for opening in openings {
    arrows = continuations.along(:outer, opening, runs, format, route.trail)
      .map(arrow => choose_side(edit busy, arrow, opening.spread.frame(format)))
    placed.push(Labels { opening, folios_at: opening.spread.center, arrows })
  }

  for edit labels in placed {
    labels.folios_at = place_folios(edit busy, labels.opening.spread, format)
  }

  placed
}

// Only the full-size proofs have these, so they take no room from the labels on the map.
pub fn binding_arrows(opening: Opening, runs: [Run], format: Format) -> List<SidedArrow> {
  var busy = copy always_busy
  Side.all
    .flat_map(side => continuations.along(:binding(side), opening, runs, format, route.trail))
    .map(arrow => choose_side(edit busy, arrow, opening.spread.frame(format)))
}

// An arrow stays inside its frame, and otherwise takes the side of the trail that has more room.
fn choose_side(edit busy: List<Point>, arrow: Arrow, frame: Area) -> SidedArrow {
  (left, right) = (beside(arrow, -arrow_offset), beside(arrow, arrow_offset))
  is_on_right = (frame.has(right), room_at(right, busy)) >= (frame.has(left), room_at(left, busy))
  busy.push(if is_on_right { right } else { left })
  SidedArrow { arrow, is_on_right }
}

fn beside(arrow: Arrow, right: Int) -> Point {
  match arrow.edge {
    :east => arrow.point.shifted(-arrow_setback, right)
    :south => arrow.point.shifted(-right, -arrow_setback)
    :west => arrow.point.shifted(arrow_setback, -right)
    :north => arrow.point.shifted(right, arrow_setback)
  }
}

// The page numbers sit on the fold, and at one of its ends if there's room. They stay inside the
// frame, since people try to drag it by them.
fn place_folios(edit busy: List<Point>, spread: Spread, format: Format) -> Point {
  frame = spread.frame(format).grown(-folio_setback)
  choices = [0, 4, 1, 3, 2].map(quarters => match spread.orientation {
    :upright => Point(spread.center.x, frame.top + frame.height() * quarters / 4)
    :sideways => Point(frame.left + frame.width() * quarters / 4, spread.center.y)
  })

  chosen = choices.sorted_by(point => -room_at(point, busy))[0]
  busy.push(chosen)
  chosen
}

fn room_at(point: Point, busy: [Point]) -> Int {
  nearby = Area.around([point], ample_room)
  var room = ample_room
  for other in busy {
    if nearby.has(other) { room = min(room, point.distance_to(other)) }
  }

  room
}

// A few of the points that a place and its name cover.
fn busy_points(caption: Caption) -> List<Point> {
  offsets = match caption.usual {
    :north => [(0, 0), (-700, -550), (0, -550), (700, -550)]
    :south => [(0, 0), (-700, 550), (0, 550), (700, 550)]
    :east | :north_east | :south_east => [(0, 0), (700, 0), (1300, 0), (1900, 0)]
    :west | :north_west | :south_west => [(0, 0), (-700, -100), (-1300, -100), (-1900, -100)]
  }

  offsets.map(((east, south)) => caption.place.point.shifted(east, south))
}
