// A trail, and which of its meters lie in a rectangle. A meter is wherever its middle is.
import ./coverage { Span, are_stretches, is_in }
import ./ground { Area, Point }

part proofs/trail

// A straight piece of trail. `span` says which of the trail's meters it has, and there are enough
// of them to get from its start to its end.
pub data Leg { start: Point, end: Point, span: Span }
  where span.from < span.to
    and max((end.x - start.x).abs(), (end.y - start.y).abs()) <= span.to - span.from

pub type Trail { pub readonly legs: List<Leg>, pub readonly length: Size }
  // The legs tile the trail's length, in walking order: each of its meters is on exactly one.
  claim every meter in 0..@length {
    any leg in @legs { leg.span.has(meter) }
  }
  claim every later, leg in @legs {
    0 <= leg.span.from
      and leg.span.to <= @length
      and every earlier in 0..later { @legs[earlier].span.to <= leg.span.from }
  }
  // The trail never jumps.
  claim every i in 1..@legs.size {
    @legs[i - 1].end == @legs[i].start and @legs[i - 1].span.to == @legs[i].span.from
  }

// Each point with the next, unless they're the same.
spec fn moves(points: [Point]) -> [(Point, Point)] {
  if points.size < 2 { return [] }
  (start, end) = (points[points.size - 2], points[points.size - 1])
  moves(points[..points.size - 1]) + if start == end { [] } else { [(start, end)] }
}

// Each leg's length is rounded to a whole meter.
pub fn Trail.through(points: [Point]) -> Trail {
  claim result.legs.map(leg => (leg.start, leg.end)) == moves(points)
  claim every leg in result.legs { leg.span.length() == leg.start.distance_to(leg.end) }

  var legs = List<Leg>(), length = 0
  for i in 1..points.size {
    (start, end) = (points[i - 1], points[i])
    if start == end { continue }
    meters = start.distance_to(end)
    legs.push(Leg { start, end, span: Span(length, length + meters) })
    length += meters
  }

  Trail { legs, length }
}

// Both sides of each comparison are multiplied by `halves`, which keeps them whole.
pub spec fn is_leg_inside(leg: Leg, meter: Int, area: Area) -> Bool {
  halves = 2 * (leg.span.to - leg.span.from)
  walked = 2 * (meter - leg.span.from) + 1
  x = leg.start.x * halves + (leg.end.x - leg.start.x) * walked
  y = leg.start.y * halves + (leg.end.y - leg.start.y) * walked
  leg.span.from <= meter < leg.span.to
    and area.left * halves <= x <= area.right * halves
    and area.top * halves <= y <= area.bottom * halves
}

pub spec fn is_inside(trail: Trail, meter: Int, area: Area) -> Bool {
  any leg in trail.legs { is_leg_inside(leg, meter, area) }
}

pub proof fn is_inside_larger(trail: Trail, inner: Area, outer: Area) {
  require outer.contains(inner)
  claim every meter in 0..trail.length {
    if is_inside(trail, meter, inner) { is_inside(trail, meter, outer) }
  }
}

// One span for each time that the trail passes through the area, in walking order.
pub fn Trail.within(self, area: Area) -> List<Span> {
  claim every meter in 0..@length { is_in(result, meter) == is_inside(self, meter, area) }
  claim are_stretches(result, @length)

  var visits = List<Span>()
  for done, leg in @legs {
    invariant are_stretches(visits, if done == 0 { 0 } else { @legs[done - 1].span.to })

    extend(edit visits, leg.within(area))
  }

  visits
}

fn extend(edit visits: List<Span>, span: Span) {
  claim every meter: Int {
    is_in(visits, meter) == (is_in(old visits, meter) or span.has(meter))
  }

  claim if span.from >= span.to {
    visits == old visits
  } else if 0 <= span.from and are_stretches(old visits, span.from) {
    are_stretches(visits, span.to)
  }

  if span.from >= span.to { return }
  if visits.last() is some(last) and last.from < last.to and last.to == span.from {
    visits[visits.size - 1].to = span.to
  } else {
    visits.push(span)
  }
}

pub spec fn passes_through(leg: Leg, area: Area) -> Bool {
  opaque
  any meter in leg.span.from..leg.span.to { is_leg_inside(leg, meter, area) }
}

proof fn passes_through_larger(leg: Leg, inner: Area, outer: Area) {
  claim if outer.contains(inner) and passes_through(leg, inner) { passes_through(leg, outer) }
}

// A search inside the area needs only these legs.
pub fn Trail.legs_through(self, area: Area) -> List<Leg> {
  claim every inner: Area {
    if area.contains(inner) {
      (any leg in result { passes_through(leg, inner) })
        == any leg in @legs { passes_through(leg, inner) }
    }
  }

  var found = List<Leg>()
  for leg in @legs {
    invariant every kept in found { @legs.has(kept) }

    if leg.enters(area) { found.push(leg) }
  }

  prove every inner: Area {
    every leg in @legs {
      if area.contains(inner) and passes_through(leg, inner) { found.has(leg) }
    }
  } by {
    passes_through_larger(leg, inner, area)
  }

  found
}

pub fn Leg.enters(self, area: Area) -> Bool {
  claim result == passes_through(self, area)

  @within(area).length() > 0
}

fn Leg.within(self, area: Area) -> Span {
  claim every meter: Int { result.has(meter) == is_leg_inside(self, meter, area) }
  claim @span.from <= result.from and result.to <= @span.to

  // Most legs are nowhere near, and this spares them the divisions.
  if max(@start.x, @end.x) < area.left
      or min(@start.x, @end.x) > area.right
      or max(@start.y, @end.y) < area.top
      or min(@start.y, @end.y) > area.bottom {
    return Span(@span.from, @span.from)
  }

  left = past(@span, @start.x, @end.x, area.left)
  top = past(@span, @start.y, @end.y, area.top)
  right = past(@span, -@start.x, -@end.x, -area.right)
  bottom = past(@span, -@start.y, -@end.y, -area.bottom)
  left.shared_with(right).shared_with(top).shared_with(bottom)
}

// A coordinate goes evenly from `start` to `end` along `span`. Returns the meters at which it's at
// least `edge`.
fn past(span: Span, start: Int, end: Int, edge: Int) -> Span {
  spec halves = 2 * (span.to - span.from)
  claim every meter: Int {
    result.has(meter)
      == (span.has(meter)
        and edge * halves <= start * halves + (end - start) * (2 * (meter - span.from) + 1))
  }

  // After n meters, the coordinate is at least `edge` if `n * rate >= needed`.
  rate = 2 * (end - start)
  needed = 2 * span.length() * (edge - start) - (end - start)
  if rate > 0 {
    Span(span.from + max(needed.ceil_div(rate), 0), span.to)
  } else if rate < 0 {
    Span(span.from, min(span.from + (1 - needed).ceil_div(-rate), span.to))
  } else {
    Span(span.from, if needed <= 0 { span.to } else { span.from })
  }
}

// The point is less than a meter, each way, from where a walker is at `distance`.
pub spec fn is_reached_at(trail: Trail, distance: Int, point: Point) -> Bool {
  every leg in trail.legs {
    if leg.span.from <= distance <= leg.span.to { is_on_leg(leg, distance, point) }
  }
}

spec fn is_on_leg(leg: Leg, distance: Int, point: Point) -> Bool {
  is_about(point.x, leg.span, leg.start.x, leg.end.x, distance)
    and is_about(point.y, leg.span, leg.start.y, leg.end.y, distance)
}

// The same, for one coordinate that goes evenly from `start` to `end` along `span`.
spec fn is_about(value: Int, span: Span, start: Int, end: Int, distance: Int) -> Bool {
  whole = span.to - span.from
  -whole < (value - start) * whole - (end - start) * (distance - span.from) < whole
}

// Where a walker is after this many meters, to within a meter each way.
pub fn Trail.point_at(self, distance: Int) -> Point {
  require 0 <= distance <= @length
  claim is_reached_at(self, distance, result)

  leg = @legs[@legs.partition_point(leg => leg.span.to < distance)]
  (walked, whole) = (distance - leg.span.from, leg.span.length())
  leg.start.shifted(
    (leg.end.x - leg.start.x) * walked / whole,
    (leg.end.y - leg.start.y) * walked / whole,
  )
}

// The smallest area that has this meter, whose middle may lie between whole positions.
pub fn Trail.ground_under(self, meter: Int) -> Area {
  require 0 <= meter < @length
  claim every area: Area { is_inside(self, meter, area) == area.contains(result) }

  // It's within two meters of a walker who's at either end of the meter.
  claim every point: Point {
    if is_reached_at(self, meter, point) or is_reached_at(self, meter + 1, point) {
      result.right - 2 <= point.x <= result.left + 2
        and result.bottom - 2 <= point.y <= result.top + 2
    }
  }

  leg = @legs[@legs.partition_point(leg => leg.span.to <= meter)]
  prove leg.span.has(meter)
  prove every area: Area {
    is_inside(self, meter, area) == is_leg_inside(leg, meter, area)
  }

  (left, right) = rounded_both_ways(leg.span, leg.start.x, leg.end.x, meter)
  (top, bottom) = rounded_both_ways(leg.span, leg.start.y, leg.end.y, meter)
  Area { left, top, right, bottom }
}

// A coordinate goes evenly from `start` to `end` along `span`. Returns its value at the middle of
// a meter, rounded down and up.
fn rounded_both_ways(span: Span, start: Int, end: Int, meter: Int) -> (Int, Int) {
  proved require span.from < span.to and (end - start).abs() <= span.to - span.from
  spec exact = start * (2 * (span.to - span.from)) + (end - start) * (2 * (meter - span.from) + 1)
  claim every edge: Int {
    (edge <= result.0) == (edge * (2 * (span.to - span.from)) <= exact)
      and (result.1 <= edge) == (exact <= edge * (2 * (span.to - span.from)))
  }

  claim every value: Int {
    if is_about(value, span, start, end, meter) or is_about(value, span, start, end, meter + 1) {
      result.1 - 2 <= value <= result.0 + 2
    }
  }

  (halves, moved) = (2 * span.length(), (end - start) * (2 * (meter - span.from) + 1))
  (start + moved.floor_div(halves), start + moved.ceil_div(halves))
}

// The ends of a span, and every bend between them.
pub fn Trail.points_along(self, span: Span) -> List<Point> {
  // An area that has them all, with a meter to spare, has the whole span.
  claim every area: Area {
    if every point in result { is_well_inside(point, area) } {
      every meter in span.from..span.to { is_inside(self, meter, area) }
    }
  }

  bends = @legs.filter(leg => span.from < leg.span.to < span.to).map(leg => leg.end)
  points = [@point_at(span.from)] + bends + [@point_at(span.to)]

  prove every leg in @legs {
    if span.from < leg.span.to < span.to { points.has(leg.end) }
  }

  prove every i, leg in @legs {
    if span.from < leg.span.from < span.to {
      i > 0 and points.has(@legs[i - 1].end) and points.has(leg.start)
    }
  }

  prove every area: Area {
    if every point in points { is_well_inside(point, area) } {
      every meter in span.from..span.to { is_inside(self, meter, area) }
    }
  } by {
    prove every leg in @legs {
      if span.from < leg.span.to and leg.span.from < span.to {
        every meter in max(span.from, leg.span.from)..min(span.to, leg.span.to) {
          is_leg_inside(leg, meter, area)
        }
      }
    } by {
      stays_between(
        leg,
        span.shared_with(leg.span),
        if span.from < leg.span.from { leg.start } else { points[0] },
        if leg.span.to < span.to { leg.end } else { points[points.size - 1] },
        area,
      )
    }
  }

  points
}

pub spec fn is_well_inside(point: Point, area: Area) -> Bool {
  area.left < point.x < area.right and area.top < point.y < area.bottom
}

// A leg is straight, so an area that has both ends of a part of it has all of that part.
proof fn stays_between(leg: Leg, part: Span, first: Point, last: Point, area: Area) {
  require leg.span.from <= part.from and part.to <= leg.span.to
  require is_on_leg(leg, part.from, first) and is_well_inside(first, area)
  require is_on_leg(leg, part.to, last) and is_well_inside(last, area)
  claim every meter in part.from..part.to { is_leg_inside(leg, meter, area) }
}
