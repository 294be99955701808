// The notes at a spread's edges that say which page has the next piece of trail.
import ./book { Opening }
import ./coverage { Span }
import ./ground { Area, Point }
import ./spread { Format, Scale, Side }
import ./trail { Trail }

// How far apart on paper two crossings can be, and still share a note.
const shared_within_mm = 20

pub type Edge = north | east | south | west

// The coordinate of a point that changes along this edge.
pub fn Edge.position_of(self, point: Point) -> Int {
  if self is :north | :south { point.x } else { point.y }
}

pub type Direction = back | onward

// The trail crosses `edge` of the page on `side` of the fold, and carries on at `page`. `has_gap`
// means that some trail is missing in between.
pub data Continuation {
  point: Point,
  edge: Edge,
  side: Side,
  direction: Direction,
  page: Int,
  has_gap: Bool,
}

// Whether this note tells a walker at `crossing` what she needs. Notes look alike in both
// directions.
fn serves(note: Continuation, crossing: Continuation, scale: Scale) -> Bool {
  apart = note.edge.position_of(note.point) - note.edge.position_of(crossing.point)
  (note.edge, note.side) == (crossing.edge, crossing.side)
    and (note.page, note.has_gap) == (crossing.page, crossing.has_gap)
    and -shared_within_mm * scale <= apart <= shared_within_mm * scale
}

// A stretch of trail that can be followed on one page.
pub data Run { opening: Opening, side: Side, span: Span }

pub fn Run.page(self) -> Int { @opening.page_number(@side) }

pub fn runs(openings: [Opening], format: Format, trail: Trail) -> List<Run> {
  var found = List<Run>()
  for opening in openings {
    for side in Side.all {
      spans = trail.within(opening.spread.page(format, side))
      found.extend(spans.map(span => Run { opening, side, span }))
    }
  }

  found
}

pub fn around(opening: Opening, runs: [Run], format: Format, trail: Trail) -> List<Continuation> {
  without_repeats(crossings_of(opening, runs, format, trail), format.scale)
}

// A trail that wanders along an edge would otherwise repeat one note many times.
fn without_repeats(crossings: [Continuation], scale: Scale) -> List<Continuation> {
  // No walker reaches an edge without a note nearby, for her crossing or an earlier one.
  claim every i, crossing in crossings {
    any j in 0..=i {
      result.has(crossings[j]) and serves(crossings[j], crossing, scale)
    }
  }

  claim every note in result { crossings.has(note) }
  claim every later in 0..result.size {
    every earlier in 0..later { not serves(result[earlier], result[later], scale) }
  }

  var notes = List<Continuation>()
  for crossing in crossings {
    if not notes.any(note => serves(note, crossing, scale)) { notes.push(crossing) }
  }

  notes
}

// Wherever the trail crosses the frame, in walking order, unless no other spread takes it up before
// it comes back or ends.
fn crossings_of(opening: Opening, runs: [Run], format: Format, trail: Trail) -> List<Continuation> {
  frame = opening.spread.frame(format)
  var found = List<Continuation>()
  for visit in trail.within(frame) {
    for (direction, crossing) in [(Direction.back, visit.from), (Direction.onward, visit.to)] {
      run = next_run(runs, crossing, direction) else continue
      if run.opening == opening { continue }

      point = trail.point_at(crossing)
      found.push(Continuation {
        point,
        edge: nearest_edge(frame, point),
        side: opening.spread.side_of(point),
        direction,
        page: run.page(),
        has_gap: ahead(run.span, crossing, direction).from > 0,
      })
    }
  }

  found
}

// The run that a walker at `crossing` comes to first. If she's on several already, it's the one
// that takes her furthest.
fn next_run(runs: [Run], crossing: Int, direction: Direction) -> Run? {
  spec next_meter = if direction == :onward { crossing } else { crossing - 1 }

  // If any page has the very next meter, the reader is sent to one that does.
  claim if any run in runs { run.span.from <= next_meter < run.span.to } {
    result is some(chosen) and runs.has(chosen) and chosen.span.from <= next_meter < chosen.span.to
  }

  runs.filter(run => ahead(run.span, crossing, direction).to > 0).min_by(run => {
    span = ahead(run.span, crossing, direction)
    (max(span.from, 0), -span.to)
  })
}

// The span as distances in front of a walker at `crossing`. Those behind her are negative.
fn ahead(span: Span, crossing: Int, direction: Direction) -> Span {
  match direction {
    :onward => Span(span.from - crossing, span.to - crossing)
    :back => Span(crossing - span.to, crossing - span.from)
  }
}

fn nearest_edge(frame: Area, point: Point) -> Edge {
  (west, east) = (point.x - frame.left, frame.right - point.x)
  (north, south) = (point.y - frame.top, frame.bottom - point.y)
  if min(west, east) < min(north, south) {
    if west < east { :west } else { :east }
  } else {
    if north < south { :north } else { :south }
  }
}
