// What turns red when it can't be read: the villages, the junctions and the trail.
import ../desk
import ../land/marram_way { captions, route }
import ../paths
import ../rules/findings { Place }
import ../rules/leaf { Leaf }
import ../rules/lettering { Bearing, Caption, bearing_on }
import ../rules/spread { Spread }

pub view Gaps() {
  for i, gap in desk.coverage.gaps key i {
    <path class="gap" d={paths.through(route.trail.points_along(gap))}/>
  }
}

pub view Places() {
  for Caption { place, usual, .. } in captions key place.name {
    <AtPlace place={place}>
      <Mark place={place}/>
      <Name place={place} on_screen={usual} in_print={usual}/>
    </AtPlace>
  }
}

pub view MarksOn(spread: Spread) {
  for place in route.places if spread.frame(desk.format).has(place.point) {
    <AtPlace place={place}><Mark place={place}/></AtPlace>
  }
}

pub view NamesOn(spread: Spread) {
  on_screen = Leaf { spread, format: desk.format, medium: :screen }
  in_print = Leaf { ..on_screen, medium: :print }

  for caption in captions
      if spread.frame(desk.format).has(caption.place.point)
      key caption.place.name {
    <AtPlace place={caption.place}>
      <Name
        place={caption.place}
        on_screen={bearing_on(on_screen, caption, route.trail)}
        in_print={bearing_on(in_print, caption, route.trail)}
      />
    </AtPlace>
  }
}

// Its children are measured in dots from the place.
view AtPlace(place: Place, children: view()) {
  <g
    class="place {place.kind.name}"
    class.lost={desk.lost_places.has(place)}
    transform="translate({place.point.x} {place.point.y})"
  >
    <g class="pixels">children()</g>
  </g>
}

// rules/arrow_placement has the sizes of the mark and its ring.
view Mark(place: Place) {
  if desk.lost_places.has(place) { <circle class="alarm" r="11"/> }
  match place.kind {
    :village => <circle class="mark" r="3.6"/>
    :junction => <path class="mark" d="M0 -4.2L4.2 0L0 4.2L-4.2 0Z"/>
  }
}

// It's given its side in both media, and the style sheet picks one. rules/lettering has its room.
view Name(place: Place, on_screen: Bearing, in_print: Bearing) {
  <text
    class="haloed"
    style.--on-screen="{on_screen.x}px {on_screen.y}px"
    style.--in-print="{in_print.x}px {in_print.y}px"
    style.--anchor-on-screen={on_screen.anchor.name}
    style.--anchor-in-print={in_print.anchor.name}
  >
    {place.name}
  </text>
}
