// What turns red when it can't be read: the villages, the junctions and the trail.
import ../desk
import ../land/marram_way { route }
import ../land/names { usual_bearing }
import ../paths
import ../rules/findings { Place }
import ../rules/lettering { Bearing, bearing_on }
import ../rules/spread { Spread }

pub view Gaps() {
  for i, gap in desk.coverage.gaps key i {
    <path class="gap" d={paths.through(route.trail.points_along(gap))}/>
  }
}

pub view Places() {
  for place in route.places {
    <AtPlace place={place}>
      <Mark place={place}/>
      <Name place={place} bearing={usual_bearing(place.name)}/>
    </AtPlace>
  }
}

pub view MarksOn(spread: Spread) {
  for place in route.places if spread.frame(desk.format).has(place.point) {
    <AtPlace place={place}><Mark place={place}/></AtPlace>
  }
}

pub view NamesOn(spread: Spread) {
  for place in route.places if spread.frame(desk.format).has(place.point) {
    bearing = bearing_on(spread, desk.format, place.point, usual_bearing(place.name))
    <AtPlace place={place}><Name place={place} bearing={bearing}/></AtPlace>
  }
}

// Its children are measured in dots from the place.
view AtPlace(place: Place, children: view()) {
  <g
    class="place {place.kind.name}"
    class.lost={desk.lost_places.has(place)}
    transform="translate({place.point.x} {place.point.y})"
  >
    <g class="pixels">children()</g>
  </g>
}

// rules/arrows has the sizes of the mark and its ring.
view Mark(place: Place) {
  if desk.lost_places.has(place) { <circle class="alarm" r="11"/> }
  match place.kind {
    :village => <circle class="mark" r="3.6"/>
    :junction => <path class="mark" d="M0 -4.2L4.2 0L0 4.2L-4.2 0Z"/>
  }
}

// rules/lettering has the room for it.
view Name(place: Place, bearing: Bearing) {
  <text class="haloed name-{bearing.name}">{place.name}</text>
}
