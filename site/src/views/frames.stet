// A spread as it lies on the map, like a piece of tracing paper.
import ../desk
import ../land/marram_way { route }
import ../rules/book { Opening }
import ../rules/continuations { Continuation, Edge }
import ../rules/ground { Area, Point }
import ../rules/spread { Format, Spread }

pub view Rectangle(area: Area, ...rect) {
  <rect x={area.left} y={area.top} width={area.width()} height={area.height()} .../>
}

pub view Frame(opening: Opening, ...g) {
  <g class="frame" aria-label="Pages {opening.pages()}, {opening.spread.orientation.name}" ...>
    <Rectangle class="outline" area={opening.spread.frame(desk.format)}/>
    <Rectangle class="strip" area={opening.spread.strip(desk.format)}/>
  </g>
}

// The end of the fold that's further from the trail, where a label hides less.
fn quiet_end(spread: Spread, format: Format) -> Point {
  (center, frame) = (spread.center, spread.frame(format))
  (first, second) = match spread.orientation {
    :upright => (Point(center.x, frame.top), Point(center.x, frame.bottom))
    :sideways => (Point(frame.left, center.y), Point(frame.right, center.y))
  }

  if distance_from_trail(first) >= distance_from_trail(second) { first } else { second }
}

fn distance_from_trail(point: Point) -> Int {
  route.trail.legs.map(leg => leg.end.distance_to(point)).min() else panic("the trail has legs")
}

// Each page's number is on its own side of the fold.
pub view Folios(opening: Opening) {
  Point { x, y } = quiet_end(opening.spread, desk.format)
  (across, down) = if opening.spread.orientation == :upright { (8, 0) } else { (0, 7) }

  <g class="folios" transform="translate({x} {y})">
    <g class="pixels">
      <rect x={-9 - across} y={-8 - down} width={18 + 2 * across} height={16 + 2 * down} rx="3"/>
      <line x1={-down} y1={-across} x2={down} y2={across}/>
      <text x={-across} y={-down}>{opening.page_number(:first)}</text>
      <text x={across} y={down}>{opening.page_number(:second)}</text>
    </g>
  </g>
}

pub view Continuations(opening: Opening) {
  live notes = continuations.around(opening, desk.runs, desk.format, route.trail)

  for i, note in @notes key i { <Arrow note={note} center={opening.spread.center}/> }
}

table degrees_from_east(edge: Edge) -> Int {
  :east  => 0
  :south => 90
  :west  => 180
  :north => 270
}

// Whether someone who's leaving the frame has its center on their right.
fn has_center_on_right(note: Continuation, center: Point) -> Bool {
  match note.edge {
    :east => center.y > note.point.y
    :south => center.x < note.point.x
    :west => center.y < note.point.y
    :north => center.x > note.point.x
  }
}

// It points out of the frame from beside the trail, on the side that's away from the corner.
view Arrow(note: Continuation, center: Point) {
  turn = degrees_from_east(note.edge)
  aside = if has_center_on_right(note, center) { 15 } else { -15 }

  <g
    class="continuation"
    class.over-gap={note.has_gap}
    transform="translate({note.point.x} {note.point.y}) rotate({turn})"
  >
    <g class="pixels">
      <path d="M-1 {aside}l-6 -7h-15v14h15z"/>
      <text transform="translate(-13.5 {aside}) rotate({-turn})">{note.page}</text>
    </g>
  </g>
}
