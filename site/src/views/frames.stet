// A spread as it lies on the map, like a piece of tracing paper.
import icons { Icon }
import ../desk
import ../land/labels { Labels }
import ../rules/arrow_placement { beside_trail }
import ../rules/book { Opening }
import ../rules/continuations { Arrow, Edge }
import ../rules/ground { Area, Point }

pub view Rectangle(area: Area, ...rect) {
  <rect x={area.left} y={area.top} width={area.width()} height={area.height()} .../>
}

pub view Frame(opening: Opening, ...g) {
  tags = [(opening.spread.is_pinned, "Pinned"), (desk.spare_ids.has(opening.spread.id), "Spare")]

  <g
    class="frame"
    aria-label="Pages {opening.pages()}, {opening.spread.orientation.name}"
    aria-description={tags.filter(it => it.0).map(it => it.1).join(", ")}
    ...
  >
    <Rectangle class="outline" area={opening.spread.frame(desk.format)}/>
    <Rectangle class="strip" area={opening.spread.strip(desk.format)}/>
  </g>
}

// Each page's number is on its own side of the fold.
pub view Folios(labels: Labels) {
  opening = labels.opening
  Point { x, y } = labels.folios_at
  (across, down) = if opening.spread.orientation == :upright { (8, 0) } else { (0, 7) }

  <g class="folios" transform="translate({x} {y})">
    <g class="pixels">
      <rect x={-9 - across} y={-8 - down} width={18 + 2 * across} height={16 + 2 * down} rx="3"/>
      <line x1={-down} y1={-across} x2={down} y2={across}/>
      <text x={-across} y={-down}>{opening.page_number(:first)}</text>
      <text x={across} y={down}>{opening.page_number(:second)}</text>
    </g>
  </g>
}

// A spread's pin and its Spare label follow its page numbers, inward along the fold.
pub view Tags(labels: Labels, ...g) {
  spread = labels.opening.spread
  Point { x, y } = labels.folios_at
  (east, south) = match spread.orientation {
    :upright => (0, if y > spread.center.y { -1 } else { 1 })
    :sideways => (if x > spread.center.x { -1 } else { 1 }, 0)
  }

  <g class="tags" transform="translate({x} {y})" aria-hidden="true" ...>
    <g class="pixels">
      if spread.is_pinned {
        <g class="pin" transform="translate({20 * east} {19 * south})">
          <circle r="9"/>
          <Icon name={icons.pin} x="-6.5" y="-6.5" width="13" height="13"/>
        </g>
      }
      if desk.spare_ids.has(spread.id) {
        pin_room = if spread.is_pinned { 20 } else { 0 }
        <g class="spare" transform="translate({(29 + pin_room) * east} {(17 + pin_room) * south})">
          <rect x="-18" y="-7" width="36" height="14" rx="7"/>
          <text>"Spare"</text>
        </g>
      }
    </g>
  </g>
}

// These are too large to find room on their pages, so they stay beside the trail.
pub view ArrowsBesideTrail(labels: Labels) {
  for i, sided in labels.arrows key i {
    <ArrowSymbol
      arrow={sided.arrow}
      aside={if sided.is_on_right { beside_trail } else { -beside_trail }}
    />
  }
}

table degrees_from_east(edge: Edge) -> Int {
  :east  => 0
  :south => 90
  :west  => 180
  :north => 270
}

// `aside` is how many dots it's drawn to the right of its crossing.
// rules/arrow_placement has its size.
pub view ArrowSymbol(arrow: Arrow, aside: Int = 0) {
  turn = degrees_from_east(arrow.edge)

  <g
    class="arrow"
    class.over-gap={arrow.has_gap}
    transform="translate({arrow.point.x} {arrow.point.y}) rotate({turn})"
  >
    <g class="pixels">
      <path d="M-1 {aside}l-6 -7h-15v14h15z"/>
      // A longer number is squeezed to the width of two digits.
      <text
        transform="translate(-13.5 {aside}) rotate({-turn})"
        textLength={if arrow.page > 99 { some(11) } else { none }}
        lengthAdjust="spacingAndGlyphs"
      >
        {arrow.page}
      </text>
    </g>
  </g>
}
