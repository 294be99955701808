// The villages and junctions, which turn red when they can't be read.
import ../land/names { bearing_of }
import ../rules/findings { Place, Standing }

pub view PlaceMark(place: Place, standing: Standing) {
  <g
    class="place {place.kind.name}"
    class.lost={standing != :covered}
    transform="translate({place.point.x} {place.point.y})"
  >
    <g class="pixels">
      if standing != :covered { <circle class="alarm" r="11"/> }
      match place.kind {
        :village => <circle class="mark" r="3.6"/>
        :junction => <path class="mark" d="M0 -4.2L4.2 0L0 4.2L-4.2 0Z"/>
      }
      <text class="haloed name-{bearing_of(place.name).name}">{place.name}</text>
    </g>
  </g>
}
