// What turns red when it can't be read: the villages, the junctions and the trail.
import ../desk
import ../land/marram_way { route }
import ../land/names { Bearing, bearing_inside }
import ../paths
import ../rules/findings { Place, Standing }
import ../rules/ground { Area }

pub view Gaps() {
  for i, gap in desk.coverage.gaps key i {
    <path class="gap" d={paths.through(route.trail.points_along(gap))}/>
  }
}

// `name_length` is about how much ground a name takes up.
pub view Places(within: Area, name_length: Int) {
  for place in route.places if within.has(place.point) {
    <PlaceMark
      place={place}
      bearing={bearing_inside(place, within, name_length)}
      standing={findings.standing(desk.layout, place.point)}
    />
  }
}

// rules/arrows has the sizes of the mark and its ring, to keep the arrows off them.
view PlaceMark(place: Place, bearing: Bearing, standing: Standing) {
  <g
    class="place {place.kind.name}"
    class.lost={standing != :covered}
    transform="translate({place.point.x} {place.point.y})"
  >
    <g class="pixels">
      if standing != :covered { <circle class="alarm" r="11"/> }
      match place.kind {
        :village => <circle class="mark" r="3.6"/>
        :junction => <path class="mark" d="M0 -4.2L4.2 0L0 4.2L-4.2 0Z"/>
      }
      <text class="haloed name-{bearing.name}">{place.name}</text>
    </g>
  </g>
}
