// The map that the spreads are laid over.
import ../land/engraving
import ../land/marram_way { route }
import ../paths
import ../rules/coverage { Span }

const trail_path = paths.through(route.trail.points_along(Span(0, route.trail.length)))

pub view Landscape() {
  <g id="landscape">
    for layer in engraving.layers { <path class="ink-{layer.ink.name}" d={layer.path}/> }
    <path class="trail-bed" d={trail_path}/>
    <path class="trail" d={trail_path}/>
  </g>
}
