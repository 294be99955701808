// What a walker needs of the continuation arrows. This is never run: continuations.stet is proved
// to meet it.
import ./book { Opening }
import ./continuations { Border, Arrow, Direction, Edge, Run, along }
import ./ground { Area, Point }
import ./spread { Format, Scale, Side, Spread }
import ./trail {
  Trail, is_in_one_of, is_in_one_place, is_inside, is_inside_larger, is_reached_at, stays_near,
}
import ./coverage { Span }

// A walker crosses this opening's border, and the page that she comes to next is another spread's.
pub spec fn needs_arrow(
  crossing: Int,
  direction: Direction,
  border: Border,
  opening: Opening,
  runs: [Run],
  format: Format,
  trail: Trail,
) -> Bool {
  crosses(crossing, direction, border, opening.spread, format, trail)
    and (any run in runs { meters_to_pass(run.span, crossing, direction) > 0 })
    and every run in runs {
      run.opening != opening or not comes_next(run, runs, crossing, direction)
    }
}

// All that the arrow says is true, for a walker who crosses this opening's border at `crossing`.
pub spec fn is_right(
  arrow: Arrow,
  crossing: Int,
  border: Border,
  opening: Opening,
  runs: [Run],
  format: Format,
  trail: Trail,
) -> Bool {
  opaque
  next = next_meter(crossing, arrow.direction)
  crosses(crossing, arrow.direction, border, opening.spread, format, trail)
    and is_reached_at(trail, crossing, arrow.point)
    and is_beyond(trail, next, border.area(opening.spread, format), arrow.edge)
    and arrow.side == opening.spread.side_of(arrow.point)
    and arrow.has_gap != (any run in runs { run.span.from <= next < run.span.to })
    and any run in runs {
      comes_next(run, runs, crossing, arrow.direction)
        and run.opening != opening
        and arrow.page == 2 * run.opening.number + Int(run.side)
    }
}

// They're within 20 mm along one edge of one page, and say the same.
pub spec fn stands_for(arrow: Arrow, crossing: Arrow, scale: Scale) -> Bool {
  meters_apart = match crossing.edge {
    :north | :south => (arrow.point.x - crossing.point.x).abs()
    :east | :west => (arrow.point.y - crossing.point.y).abs()
  }

  meters_apart <= 20 * scale
    and arrow == Arrow { ..crossing, point: arrow.point, direction: arrow.direction }
}

// She leaves the frame, or she leaves a page and its own strip has her next meter.
spec fn crosses(
  crossing: Int,
  direction: Direction,
  border: Border,
  spread: Spread,
  format: Format,
  trail: Trail,
) -> Bool {
  match border {
    :outer => leaves(trail, spread.frame(format), crossing, direction)
    :binding(side) => leaves(trail, spread.page(format, side), crossing, direction)
      and is_inside(trail, next_meter(crossing, direction), spread.strip(format))
  }
}

pub spec fn leaves(trail: Trail, frame: Area, crossing: Int, direction: Direction) -> Bool {
  (is_in_before, is_in_after) =
    (is_inside(trail, crossing - 1, frame), is_inside(trail, crossing, frame))
  if direction == :onward {
    is_in_before and not is_in_after
  } else {
    is_in_after and not is_in_before
  }
}

// The meter is past this edge of the frame, so any area that has it sticks out through that edge.
pub spec fn is_beyond(trail: Trail, meter: Int, frame: Area, edge: Edge) -> Bool {
  every area: Area {
    if is_inside(trail, meter, area) {
      match edge {
        :north => area.top < frame.top
        :east => area.right > frame.right
        :south => area.bottom > frame.bottom
        :west => area.left < frame.left
      }
    }
  }
}

// How far inside one of an area's edges a point is.
pub spec fn depth(area: Area, edge: Edge, point: Point) -> Int {
  match edge {
    :north => point.y - area.top
    :east => area.right - point.x
    :south => area.bottom - point.y
    :west => point.x - area.left
  }
}

// She comes to no other run sooner, and none that she comes to as soon takes her further.
pub spec fn comes_next(chosen: Run, runs: [Run], crossing: Int, direction: Direction) -> Bool {
  reach = meters_to_reach(chosen.span, crossing, direction)
  pass = meters_to_pass(chosen.span, crossing, direction)
  pass > 0 and every other in runs {
    other_reach = meters_to_reach(other.span, crossing, direction)
    other_pass = meters_to_pass(other.span, crossing, direction)
    other_pass <= 0 or reach < other_reach or (reach == other_reach and pass >= other_pass)
  }
}

pub spec fn next_meter(crossing: Int, direction: Direction) -> Int {
  if direction == :onward { crossing } else { crossing - 1 }
}

// How far a walker at `crossing` has to go to be on a span, which is 0 if she's on it already.
spec fn meters_to_reach(span: Span, crossing: Int, direction: Direction) -> Int {
  max(if direction == :onward { span.from - crossing } else { crossing - span.to }, 0)
}

// How far she has to go to leave it behind.
pub spec fn meters_to_pass(span: Span, crossing: Int, direction: Direction) -> Int {
  if direction == :onward { span.to - crossing } else { crossing - span.from }
}

// Each page's runs have exactly the meters that are printed on it.
pub spec fn are_runs_of(runs: [Run], openings: [Opening], format: Format, trail: Trail) -> Bool {
  (every run in runs {
    openings.has(run.opening) and every meter in 0..trail.length {
      if run.span.has(meter) {
        is_inside(trail, meter, run.opening.spread.page(format, run.side))
      }
    }
  })
    and every opening in openings {
      every side: Side {
        every meter in 0..trail.length {
          if is_inside(trail, meter, opening.spread.page(format, side)) {
            any run in runs {
              run.span.has(meter) and run.opening == opening and run.side == side
            }
          }
        }
      }
    }
}

spec fn is_on_page(
  meter: Int,
  page: Int,
  openings: [Opening],
  format: Format,
  trail: Trail,
) -> Bool {
  any opening in openings {
    any side: Side {
      2 * opening.number + Int(side) == page
        and is_inside(trail, meter, opening.spread.page(format, side))
    }
  }
}

// A walker who crosses a border gets an arrow if any page has her next meter, and it's blue. A blue
// arrow never sends her to a page that doesn't have that meter.
pub proof fn no_walker_is_misled(
  arrow: Arrow,
  crossing: Int,
  border: Border,
  opening: Opening,
  openings: [Opening],
  runs: [Run],
  format: Format,
  trail: Trail,
) {
  require are_runs_of(runs, openings, format, trail)
  require 0 < crossing < trail.length
    and crosses(crossing, arrow.direction, border, opening.spread, format, trail)

  spec next = next_meter(crossing, arrow.direction)
  spec is_printed = any page: Int { is_on_page(next, page, openings, format, trail) }
  claim if is_printed {
    needs_arrow(crossing, arrow.direction, border, opening, runs, format, trail)
  }

  claim if is_right(arrow, crossing, border, opening, runs, format, trail) {
    if arrow.has_gap {
      not is_printed
    } else {
      is_on_page(next, arrow.page, openings, format, trail)
    }
  }

  is_inside_larger(trail, opening.spread.page(format, :first), opening.spread.frame(format))
  is_inside_larger(trail, opening.spread.page(format, :second), opening.spread.frame(format))
  if border is :binding(side) {
    steps_off_page(crossing, arrow.direction, opening.spread, side, format, trail)
  }

  prove not is_inside(trail, next, opening.spread.page(format, :first))
  prove not is_inside(trail, next, opening.spread.page(format, :second))
  prove every run in runs {
    if run.span.has(next) { run.opening != opening }
  }

  prove every run in runs {
    if run.span.has(next) {
      is_on_page(next, 2 * run.opening.number + Int(run.side), openings, format, trail)
    }
  }

  prove if is_printed {
    any run in runs { run.span.has(next) }
  }
}

// A walker who steps off a page is still on its side of the fold, and either beyond the frame or in
// the strip, which is too wide to step over.
proof fn steps_off_page(
  crossing: Int,
  direction: Direction,
  spread: Spread,
  side: Side,
  format: Format,
  trail: Trail,
) {
  require 0 < crossing < trail.length
    and leaves(trail, spread.page(format, side), crossing, direction)

  claim every point: Point {
    if is_reached_at(trail, crossing, point) { spread.side_of(point) == side }
  }

  claim not is_inside(trail, next_meter(crossing, direction), spread.page(format, :first))
  claim not is_inside(trail, next_meter(crossing, direction), spread.page(format, :second))
  claim crosses(crossing, direction, :outer, spread, format, trail)
    or crosses(crossing, direction, :binding(side), spread, format, trail)

  (page, frame) = (spread.page(format, side), spread.frame(format))
  (near, next) = (page.grown(2), next_meter(crossing, direction))
  stays_near(trail, crossing, page, near)
  is_inside_larger(trail, page, frame)
  prove is_inside(trail, next, near)
  is_in_one_place(trail, next, near, spread.page(format, :first))
  is_in_one_place(trail, next, near, spread.page(format, :second))
  is_in_one_of(
    trail,
    next,
    frame,
    spread.page(format, :first),
    spread.strip(format),
    spread.page(format, :second),
  )
}

// A blue arrow that's on the edge by which she leaves her page, within 20 mm of her, and names a
// page that has her next meter.
spec fn leads_on(
  arrow: Arrow,
  crossing: Int,
  direction: Direction,
  page: Area,
  openings: [Opening],
  format: Format,
  trail: Trail,
) -> Bool {
  next = next_meter(crossing, direction)
  not arrow.has_gap
    and is_on_page(next, arrow.page, openings, format, trail)
    and is_beyond(trail, next, page, arrow.edge)
    and any point: Point {
      is_reached_at(trail, crossing, point)
        and stands_for(arrow, Arrow { ..arrow, point }, format.scale)
    }
}

// Wherever the trail runs off a page, by any of its four edges, an arrow on that page leads her on,
// so long as some page has her next meter.
pub proof fn no_walker_is_stranded(
  crossing: Int,
  direction: Direction,
  opening: Opening,
  side: Side,
  openings: [Opening],
  runs: [Run],
  format: Format,
  trail: Trail,
) {
  spec page = opening.spread.page(format, side)

  require are_runs_of(runs, openings, format, trail)
  require 0 < crossing < trail.length and leaves(trail, page, crossing, direction)
  require any number: Int {
    is_on_page(next_meter(crossing, direction), number, openings, format, trail)
  }

  spec is_outer = leaves(trail, opening.spread.frame(format), crossing, direction)
  spec border = if is_outer { Border.outer } else { :binding(side) }
  claim if along(border, opening, runs, format, trail) returns arrows {
    any arrow in arrows {
      arrow.side == side and leads_on(arrow, crossing, direction, page, openings, format, trail)
    }
  }

  steps_off_page(crossing, direction, opening.spread, side, format, trail)

  // Whether an arrow is needed depends only on this one's direction.
  sample = Arrow { point: Point(0, 0), edge: :north, side, direction, page: 0, has_gap: false }

  no_walker_is_misled(sample, crossing, border, opening, openings, runs, format, trail)
  prove needs_arrow(crossing, direction, border, opening, runs, format, trail)
  prove every own: Arrow {
    if is_right(own, crossing, border, opening, runs, format, trail) {
      own.side == side and every arrow: Arrow {
        if stands_for(arrow, own, format.scale) {
          arrow.side == side and leads_on(arrow, crossing, direction, page, openings, format, trail)
        }
      }
    }
  } by {
    prove own.direction == direction
    no_walker_is_misled(own, crossing, border, opening, openings, runs, format, trail)
    prove is_reached_at(trail, crossing, own.point) and own.side == side
    prove is_beyond(
      trail,
      next_meter(crossing, direction),
      border.area(opening.spread, format),
      own.edge,
    )
    prove is_beyond(trail, next_meter(crossing, direction), page, own.edge)
    prove not own.has_gap
      and is_on_page(next_meter(crossing, direction), own.page, openings, format, trail)
  }
}
