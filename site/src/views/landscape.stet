// The map that the spreads are laid over.
import ../land/engraving
import ../land/marram_way { route }
import ../land/names
import ../land/terrain { hills }
import ../paths
import ../rules/coverage { Span }

const trail_path = paths.through(route.trail.points_along(Span(0, route.trail.length)))

// This shows nothing itself. The map and each proof draw it with <use href="#landscape"/>, and then
// the trail's line with <use href="#trail"/>.
pub view Landscape() {
  <svg width="0" height="0" aria-hidden="true">
    <defs>
      <Drawing/>
      <path id="trail" class="trail" d={trail_path}/>
    </defs>
  </svg>
}

view Drawing() {
  <g id="landscape">
    for layer in engraving.layers { <path class="ink-{layer.ink.name}" d={layer.path}/> }
    for name in names.scenery {
      <g transform="translate({name.at.0 * 100} {name.at.1 * 100}) rotate({name.slant})">
        <text class="pixels lettering-{name.lettering.name}">{name.text}</text>
      </g>
    }
    for hill in hills {
      <g transform="translate({hill.at.0 * 100} {hill.at.1 * 100})">
        <text class="pixels haloed lettering-hill">{hill.name}</text>
      </g>
    }
    <path class="trail-bed" d={trail_path}/>
  </g>
}
