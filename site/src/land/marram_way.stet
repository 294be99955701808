// The Marram Way, an invented coast path, with its villages and junctions.
import ../rules/findings { Place, PlaceKind, Route }
import ../rules/trail { Trail }
import ./curves { Mark, line_through, rounded, spot_of, strayed }

const course: List<Mark> = [
  (46, 27), (43, 38), (35, 46), (32, 53), (37, 59), (45, 65), (49, 76), (47, 88), (40, 98),
  (31, 106), (26, 116), (20, 127), (29, 128), (39, 133), (47, 128), (55, 120), (66, 114),
  (79, 114), (90, 115), (96, 106), (98, 95), (104, 85), (109, 73), (120, 63), (126, 74),
  (124, 88), (122, 100), (125, 112), (124, 123), (133, 135), (139, 148), (146, 151), (152, 141),
  (162, 135), (166, 120), (175, 107), (190, 100), (204, 99), (216, 105), (226, 109), (230, 100),
  (229, 89), (236, 79), (244, 73),
]

const stops: List<(Text, PlaceKind, Mark)> = [
  ("Port Ansel", :village, (46, 27)),
  ("Wreckers’ Stile", :junction, (32, 53)),
  ("Kittering", :village, (49, 76)),
  ("Keeper’s Turn", :junction, (31, 106)),
  ("Saltcote", :village, (39, 133)),
  ("Gallows Cross", :junction, (55, 120)),
  ("Withy Haven", :village, (79, 114)),
  ("Ferry Fork", :junction, (98, 95)),
  ("Ebbing Bridge", :village, (120, 63)),
  ("Monk’s Post", :junction, (124, 88)),
  ("Mussel Hythe", :village, (124, 123)),
  ("St Orrin", :village, (152, 141)),
  ("Three Stiles", :junction, (166, 120)),
  ("Marram", :village, (190, 100)),
  ("Pedlar’s Gate", :junction, (216, 105)),
  ("Farthing Quay", :village, (244, 73)),
]

pub const route = survey()

fn survey() -> Route {
  trail = Trail.through(line_through(course, :winding).map(rounded))
  places = stops.map(((name, kind, mark)) => {
    point = rounded(strayed(spot_of(mark), :winding))

    // No leg starts at the last village.
    distance = trail.legs.first_where(leg => leg.start == point)?.span.from else trail.length
    Place { name, kind, point, distance }
  })

  Route { trail, places }
}
