// A spread as it lies on the map, like a piece of tracing paper.
import ../desk
import ../land/clearance { room_at }
import ../land/marram_way { route }
import ../rules/book { Opening }
import ../rules/continuations { Continuation, Edge }
import ../rules/ground { Area, Point }
import ../rules/spread { Format, Spread }

pub view Rectangle(area: Area, ...rect) {
  <rect x={area.left} y={area.top} width={area.width()} height={area.height()} .../>
}

pub view Frame(opening: Opening, ...g) {
  <g class="frame" aria-label="Pages {opening.pages()}, {opening.spread.orientation.name}" ...>
    <Rectangle class="outline" area={opening.spread.frame(desk.format)}/>
    <Rectangle class="strip" area={opening.spread.strip(desk.format)}/>
  </g>
}

// The end of the fold where a label hides less.
fn quiet_end(spread: Spread, format: Format) -> Point {
  (center, frame) = (spread.center, spread.frame(format))
  (first, second) = match spread.orientation {
    :upright => (Point(center.x, frame.top), Point(center.x, frame.bottom))
    :sideways => (Point(frame.left, center.y), Point(frame.right, center.y))
  }

  if room_at(first) >= room_at(second) { first } else { second }
}

// Each page's number is on its own side of the fold.
pub view Folios(opening: Opening) {
  Point { x, y } = quiet_end(opening.spread, desk.format)
  (across, down) = if opening.spread.orientation == :upright { (8, 0) } else { (0, 7) }

  <g class="folios" transform="translate({x} {y})">
    <g class="pixels">
      <rect x={-9 - across} y={-8 - down} width={18 + 2 * across} height={16 + 2 * down} rx="3"/>
      <line x1={-down} y1={-across} x2={down} y2={across}/>
      <text x={-across} y={-down}>{opening.page_number(:first)}</text>
      <text x={across} y={down}>{opening.page_number(:second)}</text>
    </g>
  </g>
}

pub view Continuations(opening: Opening) {
  live notes = continuations.around(opening, desk.runs, desk.format, route.trail)

  for i, note in @notes key i {
    <Arrow note={note} frame={opening.spread.frame(desk.format)}/>
  }
}

table degrees_from_east(edge: Edge) -> Int {
  :east  => 0
  :south => 90
  :west  => 180
  :north => 270
}

// Roughly where an arrow is, if it's this many meters to the right of someone who's leaving.
fn beside(note: Continuation, right: Int) -> Point {
  back = 400
  match note.edge {
    :east => note.point.shifted(-back, right)
    :south => note.point.shifted(-right, -back)
    :west => note.point.shifted(back, -right)
    :north => note.point.shifted(right, back)
  }
}

// An arrow stays inside its frame, and otherwise takes the side of the trail that has more room.
fn goes_on_right(note: Continuation, frame: Area) -> Bool {
  (left, right) = (beside(note, -450), beside(note, 450))
  (frame.has(right), room_at(right)) >= (frame.has(left), room_at(left))
}

view Arrow(note: Continuation, frame: Area) {
  turn = degrees_from_east(note.edge)
  aside = if goes_on_right(note, frame) { 15 } else { -15 }

  <g
    class="continuation"
    class.over-gap={note.has_gap}
    transform="translate({note.point.x} {note.point.y}) rotate({turn})"
  >
    <g class="pixels">
      <path d="M-1 {aside}l-6 -7h-15v14h15z"/>
      <text transform="translate(-13.5 {aside}) rotate({-turn})">{note.page}</text>
    </g>
  </g>
}
