// What a walker needs of the continuation notes. This is never run: continuations.stet is proved to
// meet it.
import ./book { Opening }
import ./continuations { Continuation, Direction, Edge, Run, around }
import ./ground { Area, Point }
import ./spread { Format, Scale, Side }
import ./trail { Trail, is_inside, is_inside_larger, is_reached_at }
import ./coverage { Span }

// A walker leaves this opening's frame, and the page that she comes to next is another spread's.
pub spec fn needs_note(
  crossing: Int,
  direction: Direction,
  opening: Opening,
  runs: [Run],
  format: Format,
  trail: Trail,
) -> Bool {
  leaves(trail, opening.spread.frame(format), crossing, direction)
    and (any run in runs { meters_to_pass(run.span, crossing, direction) > 0 })
    and every run in runs {
      run.opening != opening or not comes_next(run, runs, crossing, direction)
    }
}

// All that the note says is true, for a walker who leaves this opening's frame at `crossing`.
pub spec fn is_right(
  note: Continuation,
  crossing: Int,
  opening: Opening,
  runs: [Run],
  format: Format,
  trail: Trail,
) -> Bool {
  opaque
  (frame, next) = (opening.spread.frame(format), next_meter(crossing, note.direction))
  leaves(trail, frame, crossing, note.direction)
    and is_reached_at(trail, crossing, note.point)
    and is_beyond(trail, next, frame, note.edge)
    and note.side == opening.spread.side_of(note.point)
    and note.has_gap != (any run in runs { run.span.from <= next < run.span.to })
    and any run in runs {
      comes_next(run, runs, crossing, note.direction)
        and run.opening != opening
        and note.page == 2 * run.opening.number + Int(run.side)
    }
}

// They're within 20 mm along one edge of one page, and say the same.
pub spec fn stands_for(note: Continuation, crossing: Continuation, scale: Scale) -> Bool {
  meters_apart = match crossing.edge {
    :north | :south => (note.point.x - crossing.point.x).abs()
    :east | :west => (note.point.y - crossing.point.y).abs()
  }

  meters_apart <= 20 * scale
    and note == Continuation { ..crossing, point: note.point, direction: note.direction }
}

pub spec fn leaves(trail: Trail, frame: Area, crossing: Int, direction: Direction) -> Bool {
  (is_in_before, is_in_after) =
    (is_inside(trail, crossing - 1, frame), is_inside(trail, crossing, frame))
  if direction == :onward {
    is_in_before and not is_in_after
  } else {
    is_in_after and not is_in_before
  }
}

// The meter is past this edge of the frame, so any area that has it sticks out through that edge.
pub spec fn is_beyond(trail: Trail, meter: Int, frame: Area, edge: Edge) -> Bool {
  every area: Area {
    if is_inside(trail, meter, area) {
      match edge {
        :north => area.top < frame.top
        :east => area.right > frame.right
        :south => area.bottom > frame.bottom
        :west => area.left < frame.left
      }
    }
  }
}

// How far inside one of an area's edges a point is.
pub spec fn depth(area: Area, edge: Edge, point: Point) -> Int {
  match edge {
    :north => point.y - area.top
    :east => area.right - point.x
    :south => area.bottom - point.y
    :west => point.x - area.left
  }
}

// She comes to no other run sooner, and none that she comes to as soon takes her further.
pub spec fn comes_next(chosen: Run, runs: [Run], crossing: Int, direction: Direction) -> Bool {
  reach = meters_to_reach(chosen.span, crossing, direction)
  pass = meters_to_pass(chosen.span, crossing, direction)
  pass > 0 and every other in runs {
    other_reach = meters_to_reach(other.span, crossing, direction)
    other_pass = meters_to_pass(other.span, crossing, direction)
    other_pass <= 0 or reach < other_reach or (reach == other_reach and pass >= other_pass)
  }
}

pub spec fn next_meter(crossing: Int, direction: Direction) -> Int {
  if direction == :onward { crossing } else { crossing - 1 }
}

// How far a walker at `crossing` has to go to be on a span, which is 0 if she's on it already.
spec fn meters_to_reach(span: Span, crossing: Int, direction: Direction) -> Int {
  max(if direction == :onward { span.from - crossing } else { crossing - span.to }, 0)
}

// How far she has to go to leave it behind.
pub spec fn meters_to_pass(span: Span, crossing: Int, direction: Direction) -> Int {
  if direction == :onward { span.to - crossing } else { crossing - span.from }
}

// Each page's runs have exactly the meters that are printed on it.
pub spec fn are_runs_of(runs: [Run], openings: [Opening], format: Format, trail: Trail) -> Bool {
  (every run in runs {
    openings.has(run.opening) and every meter in 0..trail.length {
      if run.span.has(meter) {
        is_inside(trail, meter, run.opening.spread.page(format, run.side))
      }
    }
  })
    and every opening in openings {
      every side: Side {
        every meter in 0..trail.length {
          if is_inside(trail, meter, opening.spread.page(format, side)) {
            any run in runs {
              run.span.has(meter) and run.opening == opening and run.side == side
            }
          }
        }
      }
    }
}

spec fn is_on_page(
  meter: Int,
  page: Int,
  openings: [Opening],
  format: Format,
  trail: Trail,
) -> Bool {
  any opening in openings {
    any side: Side {
      2 * opening.number + Int(side) == page
        and is_inside(trail, meter, opening.spread.page(format, side))
    }
  }
}

// A walker who leaves a frame gets a note if any page has her next meter, and it's blue. A blue
// note never sends her to a page that doesn't have that meter.
pub proof fn no_walker_is_misled(
  note: Continuation,
  crossing: Int,
  opening: Opening,
  openings: [Opening],
  runs: [Run],
  format: Format,
  trail: Trail,
) {
  require are_runs_of(runs, openings, format, trail)
  require 0 < crossing < trail.length
    and leaves(trail, opening.spread.frame(format), crossing, note.direction)

  spec next = next_meter(crossing, note.direction)
  spec is_printed = any page: Int { is_on_page(next, page, openings, format, trail) }
  claim if is_printed {
    needs_note(crossing, note.direction, opening, runs, format, trail)
  }

  claim if is_right(note, crossing, opening, runs, format, trail) {
    if note.has_gap { not is_printed } else { is_on_page(next, note.page, openings, format, trail) }
  }

  is_inside_larger(trail, opening.spread.page(format, :first), opening.spread.frame(format))
  is_inside_larger(trail, opening.spread.page(format, :second), opening.spread.frame(format))
}

// A blue note that's on the edge by which she leaves her page, within 20 mm of her, and names a
// page that has her next meter.
spec fn leads_on(
  note: Continuation,
  crossing: Int,
  direction: Direction,
  page: Area,
  openings: [Opening],
  format: Format,
  trail: Trail,
) -> Bool {
  next = next_meter(crossing, direction)
  not note.has_gap
    and is_on_page(next, note.page, openings, format, trail)
    and is_beyond(trail, next, page, note.edge)
    and any point: Point {
      is_reached_at(trail, crossing, point)
        and stands_for(note, Continuation { ..note, point }, format.scale)
    }
}

// Wherever the trail runs off a page, by any of its four edges, a note on that page leads her on,
// so long as some page has her next meter.
pub proof fn no_walker_is_stranded(
  crossing: Int,
  direction: Direction,
  opening: Opening,
  side: Side,
  openings: [Opening],
  runs: [Run],
  format: Format,
  trail: Trail,
) {
  spec page = opening.spread.page(format, side)
  require are_runs_of(runs, openings, format, trail)
  require 0 < crossing < trail.length and leaves(trail, page, crossing, direction)
  require any number: Int {
    is_on_page(next_meter(crossing, direction), number, openings, format, trail)
  }

  claim any note in around(opening, runs, format, trail) {
    note.side == side and leads_on(note, crossing, direction, page, openings, format, trail)
  }
}
