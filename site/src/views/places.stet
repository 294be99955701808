// What turns red when it can't be read: the villages, the junctions and the trail.
import ../desk
import ../land/marram_way { route }
import ../land/names { usual_bearing }
import ../paths
import ../rules/findings { Place }
import ../rules/lettering { Bearing, bearing_on }
import ../rules/spread { Spread }

pub view Gaps() {
  for i, gap in desk.coverage.gaps key i {
    <path class="gap" d={paths.through(route.trail.points_along(gap))}/>
  }
}

pub view Places() {
  for place in route.places {
    <PlaceMark place={place} bearing={usual_bearing(place.name)}/>
  }
}

pub view PlacesOn(spread: Spread) {
  for place in route.places if spread.frame(desk.format).has(place.point) {
    <PlaceMark
      place={place}
      bearing={bearing_on(spread, desk.format, place.point, usual_bearing(place.name))}
    />
  }
}

// rules/arrows has the sizes of the mark and its ring, and rules/lettering the room for the name.
view PlaceMark(place: Place, bearing: Bearing) {
  standing = findings.standing(desk.layout, place.point)

  <g
    class="place {place.kind.name}"
    class.lost={standing != :covered}
    transform="translate({place.point.x} {place.point.y})"
  >
    <g class="pixels">
      if standing != :covered { <circle class="alarm" r="11"/> }
      match place.kind {
        :village => <circle class="mark" r="3.6"/>
        :junction => <path class="mark" d="M0 -4.2L4.2 0L0 4.2L-4.2 0Z"/>
      }
      <text class="haloed name-{bearing.name}">{place.name}</text>
    </g>
  </g>
}
