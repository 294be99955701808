// The notes at a spread's edges that say which page has the next piece of trail.
import ./book { Opening }
import ./coverage { Span }
import ./ground { Area, Point }
import ./spread { Format, Side }
import ./trail { Trail }

pub type Edge = north | east | south | west

pub type Direction = back | onward

// `has_gap` means that some trail is missing between this edge and that page.
pub data Continuation { point: Point, edge: Edge, direction: Direction, page: Int, has_gap: Bool }

// A stretch of trail that can be followed on one page.
pub data Run { opening: Opening, side: Side, span: Span }

pub fn Run.page(self) -> Int { @opening.page_number(@side) }

pub fn runs(openings: [Opening], format: Format, trail: Trail) -> List<Run> {
  var found = List<Run>()
  for opening in openings {
    for side in Side.all {
      spans = trail.within(opening.spread.page(format, side))
      found.extend(spans.map(span => Run { opening, side, span }))
    }
  }

  found
}

// There's a note wherever the trail crosses the frame, unless no other spread takes it up before
// it comes back or ends.
pub fn around(opening: Opening, runs: [Run], format: Format, trail: Trail) -> List<Continuation> {
  frame = opening.spread.frame(format)
  var notes = List<Continuation>()
  for visit in trail.within(frame) {
    for (direction, crossing) in [(Direction.back, visit.from), (Direction.onward, visit.to)] {
      run = next_run(runs, crossing, direction) else continue
      if run.opening == opening { continue }

      point = trail.point_at(crossing)
      has_gap = ahead(run.span, crossing, direction).from > 0
      note = Continuation {
        point,
        edge: nearest_edge(frame, point),
        direction,
        page: run.page(),
        has_gap,
      }

      // A trail that wanders along an edge would otherwise repeat one note many times.
      if not notes.any(other => Continuation { ..other, point } == note) { notes.push(note) }
    }
  }

  notes
}

// The run that a walker at `crossing` comes to first. If she's on several already, it's the one
// that takes her furthest.
fn next_run(runs: [Run], crossing: Int, direction: Direction) -> Run? {
  spec next_meter = if direction == :onward { crossing } else { crossing - 1 }

  // If any page has the very next meter, the reader is sent to one that does.
  claim if any run in runs { run.span.from <= next_meter < run.span.to } {
    result is some(chosen) and runs.has(chosen) and chosen.span.from <= next_meter < chosen.span.to
  }

  runs.filter(run => ahead(run.span, crossing, direction).to > 0).min_by(run => {
    span = ahead(run.span, crossing, direction)
    (max(span.from, 0), -span.to)
  })
}

// The span as distances in front of a walker at `crossing`. Those behind her are negative.
fn ahead(span: Span, crossing: Int, direction: Direction) -> Span {
  match direction {
    :onward => Span(span.from - crossing, span.to - crossing)
    :back => Span(crossing - span.to, crossing - span.from)
  }
}

fn nearest_edge(frame: Area, point: Point) -> Edge {
  (west, east) = (point.x - frame.left, frame.right - point.x)
  (north, south) = (point.y - frame.top, frame.bottom - point.y)
  if min(west, east) < min(north, south) {
    if west < east { :west } else { :east }
  } else {
    if north < south { :north } else { :south }
  }
}
