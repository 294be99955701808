// Lemmas which show that a walker can't get from one page to the other without entering the strip.
part of trail

// Two areas that have the same meter at least touch.
pub proof fn is_in_one_place(trail: Trail, meter: Int, one: Area, other: Area) {
  claim if is_inside(trail, meter, one) and is_inside(trail, meter, other) {
    one.left <= other.right
      and other.left <= one.right
      and one.top <= other.bottom
      and other.top <= one.bottom
  }

  if trail.legs.first_where(leg => leg.span.has(meter)) is some(leg) {
    prove is_inside(trail, meter, one) == is_leg_inside(leg, meter, one)
    prove is_inside(trail, meter, other) == is_leg_inside(leg, meter, other)
  }
}

// An area is cut into three bands, and each of its meters is in one of them.
pub proof fn is_in_one_of(
  trail: Trail,
  meter: Int,
  whole: Area,
  first: Area,
  middle: Area,
  last: Area,
) {
  require (first == Area { ..whole, right: middle.left }
      and last == Area { ..whole, left: middle.right }
      and (middle.top, middle.bottom) == (whole.top, whole.bottom))
    or (first == Area { ..whole, bottom: middle.top }
      and last == Area { ..whole, top: middle.bottom }
      and (middle.left, middle.right) == (whole.left, whole.right))
  claim if is_inside(trail, meter, whole) {
    is_inside(trail, meter, first)
      or is_inside(trail, meter, middle)
      or is_inside(trail, meter, last)
  }
}

// If an area has the meter on either side of a walker, then she and both meters are near it.
pub proof fn stays_near(trail: Trail, distance: Int, area: Area, near: Area) {
  require 0 < distance < trail.length and has_to_spare(near, area, 2)
  require is_inside(trail, distance - 1, area) or is_inside(trail, distance, area)
  claim is_inside(trail, distance - 1, near) and is_inside(trail, distance, near)
  claim every point: Point {
    if is_reached_at(trail, distance, point) { near.has(point) }
  }

  if trail.legs.find_where(leg => leg.span.has(distance)) is some(i) {
    leg = trail.legs[i]
    before = if leg.span.from == distance { trail.legs[i - 1] } else { leg }
    prove is_leg_inside(before, distance - 1, area) or is_leg_inside(leg, distance, area)
    legs_stay_near(before, leg, distance, area, near)
  }
}

spec fn has_to_spare(outer: Area, inner: Area, margin: Int) -> Bool {
  outer.left + margin <= inner.left
    and outer.top + margin <= inner.top
    and inner.right + margin <= outer.right
    and inner.bottom + margin <= outer.bottom
}

// The two meters are on one leg, or on either side of a bend.
proof fn legs_stay_near(before: Leg, after: Leg, distance: Int, area: Area, near: Area) {
  require before.span.has(distance - 1) and after.span.has(distance) and has_to_spare(near, area, 2)
  require before == after
    or (before.end == after.start and before.span.to == distance and after.span.from == distance)
  require is_leg_inside(before, distance - 1, area) or is_leg_inside(after, distance, area)
  claim is_leg_inside(before, distance - 1, near) and is_leg_inside(after, distance, near)
  claim every point: Point {
    if is_on_leg(before, distance, point) and is_on_leg(after, distance, point) { near.has(point) }
  }

  if is_leg_inside(before, distance - 1, area) {
    moves_a_meter(
      before.span,
      before.start.x,
      before.end.x,
      distance - 1,
      area.left,
      area.right,
      near.left,
      near.right,
    )
    moves_a_meter(
      before.span,
      before.start.y,
      before.end.y,
      distance - 1,
      area.top,
      area.bottom,
      near.top,
      near.bottom,
    )
    prove before == after or area.has(after.start)
  } else {
    moves_a_meter(
      after.span, after.start.x, after.end.x, distance, area.left, area.right, near.left,
      near.right,
    )
    moves_a_meter(
      after.span, after.start.y, after.end.y, distance, area.top, area.bottom, near.top,
      near.bottom,
    )
    prove before == after or area.has(after.start)
  }
}

// For one coordinate that goes evenly from `start` to `end` along `span`.
spec fn is_between(span: Span, start: Int, end: Int, meter: Int, low: Int, high: Int) -> Bool {
  halves = 2 * (span.to - span.from)
  low * halves <= start * halves + (end - start) * (2 * (meter - span.from) + 1) <= high * halves
}

proof fn moves_a_meter(
  span: Span,
  start: Int,
  end: Int,
  meter: Int,
  low: Int,
  high: Int,
  lower: Int,
  higher: Int,
) {
  require span.from < span.to and (end - start).abs() <= span.to - span.from
  require is_between(span, start, end, meter, low, high) and lower + 2 <= low and high + 2 <= higher
  claim is_between(span, start, end, meter - 1, lower, higher)
  claim is_between(span, start, end, meter, lower, higher)
  claim is_between(span, start, end, meter + 1, lower, higher)
  claim every value: Int {
    if is_about(value, span, start, end, meter) or is_about(value, span, start, end, meter + 1) {
      lower <= value <= higher
    }
  }

  claim if meter == span.from { low <= start <= high }
  claim if meter + 1 == span.to { low <= end <= high }
}
