// The arrows at a spread's edges that say which page has the next piece of trail.
import ./book { Opening }
import ./coverage { Span }
import ./ground { Area, Point }
import ./spread { Format, Scale, Side, Spread }
import ./trail { Trail, is_inside, is_reached_at }
import ./wayfinding {
  are_runs_of, comes_next, depth, is_beyond, is_right, leaves, meters_to_pass, needs_arrow,
  next_meter, stands_for,
}

// How far apart on paper two crossings can be, and still share an arrow.
const shared_within_mm = 20

pub type Edge = north | east | south | west

// The coordinate of a point that changes along this edge.
pub fn Edge.position_of(self, point: Point) -> Int {
  if self is :north | :south { point.x } else { point.y }
}

pub type Direction = back | onward

// The outer edges of a spread's frame, or the edge that one of its pages has in the binding.
pub type Border = outer | binding(Side)

// The ground that a walker leaves when she crosses it.
pub fn Border.area(self, spread: Spread, format: Format) -> Area {
  match self {
    :outer => spread.frame(format)
    :binding(side) => spread.page(format, side)
  }
}

// The trail crosses `edge` of the page on `side` of the fold, and carries on at `page`. `has_gap`
// means that some trail is missing in between.
pub data Arrow {
  point: Point,
  edge: Edge,
  side: Side,
  direction: Direction,
  page: Int,
  has_gap: Bool,
}

// Whether this arrow tells a walker at `crossing` what she needs. Arrows look alike in both
// directions.
fn serves(arrow: Arrow, crossing: Arrow, scale: Scale) -> Bool {
  claim result == stands_for(arrow, crossing, scale)

  apart = arrow.edge.position_of(arrow.point) - arrow.edge.position_of(crossing.point)
  (arrow.edge, arrow.side) == (crossing.edge, crossing.side)
    and (arrow.page, arrow.has_gap) == (crossing.page, crossing.has_gap)
    and -shared_within_mm * scale <= apart <= shared_within_mm * scale
}

// A stretch of trail that can be followed on one page.
pub data Run { opening: Opening, side: Side, span: Span }

pub fn Run.page(self) -> Int { @opening.page_number(@side) }

pub fn runs(openings: [Opening], format: Format, trail: Trail) -> List<Run> {
  claim are_runs_of(result, openings, format, trail)

  // Each is the whole of one visit to its page.
  claim every run in result {
    trail.within(run.opening.spread.page(format, run.side)).has(run.span)
  }

  var found = List<Run>()
  for done, opening in openings {
    invariant are_runs_of(found, openings[..done], format, trail)

    found.extend(runs_on(opening, :first, format, trail))
    found.extend(runs_on(opening, :second, format, trail))
  }

  found
}

fn runs_on(opening: Opening, side: Side, format: Format, trail: Trail) -> List<Run> {
  claim every run in result { run.opening == opening and run.side == side }
  claim every meter in 0..trail.length {
    is_inside(trail, meter, opening.spread.page(format, side))
      == any run in result { run.span.has(meter) }
  }

  trail.within(opening.spread.page(format, side)).map(span => Run { opening, side, span })
}

pub fn along(
  border: Border,
  opening: Opening,
  runs: [Run],
  format: Format,
  trail: Trail,
) -> List<Arrow> {
  claim every arrow in result {
    any crossing in 0..=trail.length {
      is_right(arrow, crossing, border, opening, runs, format, trail)
    }
  }

  // A crossing gets its own arrow, or else one that stands for it.
  claim every crossing in 0..=trail.length {
    every direction: Direction {
      if needs_arrow(crossing, direction, border, opening, runs, format, trail) {
        any own: Arrow {
          is_right(own, crossing, border, opening, runs, format, trail)
            and any arrow in result { stands_for(arrow, own, format.scale) }
        }
      }
    }
  }

  claim every later in 0..result.size {
    every earlier in 0..later { not stands_for(result[earlier], result[later], format.scale) }
  }

  without_repeats(crossings_of(border, opening, runs, format, trail), format.scale)
}

// A trail that wanders along an edge would otherwise repeat one arrow many times.
fn without_repeats(crossings: [Arrow], scale: Scale) -> List<Arrow> {
  // No walker reaches an edge without an arrow nearby, for her crossing or an earlier one.
  claim every i, crossing in crossings {
    any j in 0..=i {
      result.has(crossings[j]) and stands_for(crossings[j], crossing, scale)
    }
  }

  claim every arrow in result { crossings.has(arrow) }
  claim every later in 0..result.size {
    every earlier in 0..later { not stands_for(result[earlier], result[later], scale) }
  }

  var arrows = List<Arrow>()
  for crossing in crossings {
    if not arrows.any(arrow => serves(arrow, crossing, scale)) { arrows.push(crossing) }
  }

  arrows
}

// Wherever the trail crosses the border, in walking order, unless no other spread takes it up
// before it comes back or ends.
fn crossings_of(
  border: Border,
  opening: Opening,
  runs: [Run],
  format: Format,
  trail: Trail,
) -> List<Arrow> {
  claim every arrow in result {
    any crossing in 0..=trail.length {
      is_right(arrow, crossing, border, opening, runs, format, trail)
    }
  }

  claim every crossing in 0..=trail.length {
    every direction: Direction {
      if needs_arrow(crossing, direction, border, opening, runs, format, trail) {
        any arrow in result {
          is_right(arrow, crossing, border, opening, runs, format, trail)
        }
      }
    }
  }

  ways_out = exits(trail, border.area(opening.spread, format))
  var found = List<Arrow>()
  for done, (crossing, direction) in ways_out {
    invariant every exit in ways_out[..done] {
      if needs_arrow(exit.0, exit.1, border, opening, runs, format, trail) {
        any arrow in found {
          is_right(arrow, exit.0, border, opening, runs, format, trail)
        }
      }
    }

    if arrow_at(crossing, direction, border, opening, runs, format, trail) is some(arrow) {
      found.push(arrow)
    }
  }

  found
}

// Both ends of each of the trail's visits to an area, with the direction that leads out.
fn exits(trail: Trail, area: Area) -> List<(Int, Direction)> {
  claim every exit in result {
    0 <= exit.0 <= trail.length and leaves(trail, area, exit.0, exit.1)
  }

  claim every crossing in 0..=trail.length {
    every direction: Direction {
      if leaves(trail, area, crossing, direction) { result.has((crossing, direction)) }
    }
  }

  visits = trail.within(area)
  var found = List<(Int, Direction)>()
  for visit in visits {
    found.push((visit.from, :back))
    found.push((visit.to, :onward))
  }

  prove every visit in visits {
    found.has((visit.from, :back)) and found.has((visit.to, :onward))
  }

  found
}

fn arrow_at(
  crossing: Int,
  direction: Direction,
  border: Border,
  opening: Opening,
  runs: [Run],
  format: Format,
  trail: Trail,
) -> Arrow? {
  proved require leaves(trail, border.area(opening.spread, format), crossing, direction)
  claim match result {
    some(arrow) => is_right(arrow, crossing, border, opening, runs, format, trail)
    none => not needs_arrow(crossing, direction, border, opening, runs, format, trail)
  }

  // At the outer border, an arrow's edge is never the one that its page has in the binding.
  claim if border == :outer and result is some(arrow) {
    depth(opening.spread.page(format, arrow.side), arrow.edge, arrow.point)
      == depth(opening.spread.frame(format), arrow.edge, arrow.point)
  }

  run = try next_run(runs, crossing, direction)
  if run.opening == opening { return none }

  // A page's other edges are part of the outer border.
  next = trail.ground_under(if direction == :onward { crossing } else { crossing - 1 })
  if border != :outer and not opening.spread.strip(format).contains(next) { return none }

  point = trail.point_at(crossing)
  Arrow {
    point,
    edge: edge_crossed(trail, border.area(opening.spread, format), crossing, direction),
    side: opening.spread.side_of(point),
    direction,
    page: run.page(),
    has_gap: ahead(run.span, crossing, direction).from > 0,
  }
}

// The run that a walker at `crossing` comes to first. If she's on several already, it's the one
// that takes her furthest.
fn next_run(runs: [Run], crossing: Int, direction: Direction) -> Run? {
  spec next = next_meter(crossing, direction)
  claim match result {
    some(chosen) => runs.has(chosen) and comes_next(chosen, runs, crossing, direction)
    none => every run in runs { meters_to_pass(run.span, crossing, direction) <= 0 }
  }

  // If any page has the very next meter, the reader is sent to one that does.
  claim if any run in runs { run.span.from <= next < run.span.to } {
    result is some(chosen) and runs.has(chosen) and chosen.span.from <= next < chosen.span.to
  }

  runs.filter(run => ahead(run.span, crossing, direction).to > 0).min_by(run => {
    span = ahead(run.span, crossing, direction)
    (max(span.from, 0), -span.to)
  })
}

// The span as distances in front of a walker at `crossing`. Those behind her are negative.
fn ahead(span: Span, crossing: Int, direction: Direction) -> Span {
  match direction {
    :onward => Span(span.from - crossing, span.to - crossing)
    :back => Span(crossing - span.to, crossing - span.from)
  }
}

// The edge that the trail goes out by. If that's right through a corner, it's the top or the
// bottom.
fn edge_crossed(trail: Trail, area: Area, crossing: Int, direction: Direction) -> Edge {
  proved require leaves(trail, area, crossing, direction)
  claim is_beyond(trail, next_meter(crossing, direction), area, result)
  claim every point: Point {
    if is_reached_at(trail, crossing, point) { depth(area, result, point) <= 1 }
  }

  outside = trail.ground_under(if direction == :onward { crossing } else { crossing - 1 })
  if outside.top < area.top { return :north }
  if outside.bottom > area.bottom { return :south }
  if outside.left < area.left { :west } else { :east }
}
