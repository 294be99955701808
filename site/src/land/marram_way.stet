// The Marram Way, an invented coast path, with its villages and junctions.
import ../rules/findings { Place, PlaceKind, Route }
import ../rules/lettering { Bearing, Caption, NameWidth }
import ../rules/trail { Trail }
import ./curves { GridRef, line_through, rounded, spot_of, strayed }

const course: List<GridRef> = [
  (46, 27), (43, 38), (35, 46), (32, 53), (37, 59), (45, 65), (49, 76), (47, 88), (40, 98),
  (31, 106), (26, 116), (20, 127), (29, 128), (39, 133), (47, 128), (55, 120), (66, 114),
  (79, 114), (90, 115), (96, 106), (98, 95), (104, 85), (109, 73), (120, 63), (126, 74),
  (124, 88), (122, 100), (125, 112), (124, 123), (133, 135), (139, 148), (146, 151), (152, 141),
  (162, 135), (166, 120), (175, 107), (190, 100), (204, 99), (216, 105), (226, 109), (230, 100),
  (229, 89), (236, 79), (244, 73),
]

// The villages and junctions, in walking order. On the map a name goes on its `usual` side, to keep
// clear of the trail. Its `width` leaves room for a font that's a fifth wider than Times, as far as
// there's room to give.
table Stop       | label: Str        | kind: PlaceKind | at: GridRef | usual: Bearing | width: NameWidth {
  port_ansel     | "Port Ansel"      | :village        | (46, 27)    | :east          | 75
  wreckers_stile | "Wreckers’ Stile" | :junction       | (32, 53)    | :east          | 88
  kittering      | "Kittering"       | :village        | (49, 76)    | :east          | 65
  keepers_turn   | "Keeper’s Turn"   | :junction       | (31, 106)   | :west          | 85
  saltcote       | "Saltcote"        | :village        | (39, 133)   | :south         | 57
  gallows_cross  | "Gallows Cross"   | :junction       | (55, 120)   | :west          | 88
  withy_haven    | "Withy Haven"     | :village        | (79, 114)   | :south         | 91
  ferry_fork     | "Ferry Fork"      | :junction       | (98, 95)    | :west          | 71
  ebbing_bridge  | "Ebbing Bridge"   | :village        | (120, 63)   | :north         | 96
  monks_post     | "Monk’s Post"     | :junction       | (124, 88)   | :east          | 75
  mussel_hythe   | "Mussel Hythe"    | :village        | (124, 123)  | :west          | 96
  st_orrin       | "St Orrin"        | :village        | (152, 141)  | :east          | 61
  three_stiles   | "Three Stiles"    | :junction       | (166, 120)  | :east          | 71
  marram         | "Marram"          | :village        | (190, 100)  | :north         | 61
  pedlars_gate   | "Pedlar’s Gate"   | :junction       | (216, 105)  | :south         | 85
  farthing_quay  | "Farthing Quay"   | :village        | (244, 73)   | :north         | 96
}

pub const route = survey()

// Each of the route's places, with how its name is lettered.
pub const captions = Stop.all.map(stop => Caption {
  place: route.places[Int(stop)],
  usual: stop.usual,
  width: stop.width,
})

fn survey() -> Route {
  trail = Trail.through(line_through(course, :winding).map(rounded))
  places = Stop.all.map(stop => {
    point = rounded(strayed(spot_of(stop.at), :winding))

    // No leg starts at the last village.
    distance = trail.legs.first_where(leg => leg.start == point)?.span.from else trail.length
    Place { name: stop.label, kind: stop.kind, point, distance }
  })

  Route { trail, places }
}
