// Where the continuation arrows go on a proof, so that each can be read in the bound book.
import ./continuations { Arrow, Edge }
import ./findings { Place }
import ./ground { Area, Point }
import ./leaf { Leaf }
import ./trail { Leg, Trail, passes_through }
import ./wayfinding { depth }

// An arrow, and the side of the trail that suits it, as seen by someone who's leaving the frame.
pub data SidedArrow { arrow: Arrow, is_on_right: Bool }

// These are in dots. The sizes include outlines, and leave a little air around an arrow.
pub const beside_trail = 15
const arrow_length = 23
const arrow_half_width = 8
const mark_radius = 5
const ring_radius = 12

// This is half the width of the trail's line and its bed, less the air that an arrow has already.
const trail_clearance_quarter_dots = 7

fn under_arrow(leaf: Leaf, tip: Point, edge: Edge) -> Area {
  (length, half) = (leaf.meters(arrow_length), leaf.meters(arrow_half_width))
  Point { x, y } = tip
  match edge {
    :north => Area { left: x - half, right: x + half, top: y, bottom: y + length }
    :south => Area { left: x - half, right: x + half, top: y - length, bottom: y }
    :west => Area { left: x, right: x + length, top: y - half, bottom: y + half }
    :east => Area { left: x - length, right: x, top: y - half, bottom: y + half }
  }
}

// The trail's line would touch the arrow if its middle came in here.
fn near_arrow(leaf: Leaf, tip: Point, edge: Edge) -> Area {
  under_arrow(leaf, tip, edge).grown(leaf.meters(trail_clearance_quarter_dots).ceil_div(4))
}

// The marks that are drawn on this proof. Those of the `lost` places have a ring around them.
pub fn under_marks(leaf: Leaf, places: [Place], lost: [Place]) -> List<Area> {
  spec drawn = places.filter(place => leaf.spread.frame(leaf.format).has(place.point))
  claim result.size == drawn.size
  claim every i, place in drawn {
    radius = if lost.has(place) { leaf.meters(ring_radius) } else { leaf.meters(mark_radius) }
    every edge: Edge { depth(result[i], edge, place.point) == radius }
  }

  places.filter(place => leaf.spread.frame(leaf.format).has(place.point)).map(place => {
    Area.around([place.point], leaf.meters(if lost.has(place) { ring_radius } else { mark_radius }))
  })
}

// Returns the tip of each arrow. Each keeps clear of the marks and the arrows before it, and in
// print of the trail too.
pub fn place_arrows(leaf: Leaf, arrows: [SidedArrow], marks: [Area], trail: Trail) -> List<Point> {
  claim result.size == arrows.size

  // Each is on its crossing's edge, with its tip outward.
  claim every i, sided in arrows {
    edge = sided.arrow.edge
    depth(leaf.spread.page(leaf.format, sided.arrow.side), edge, result[i]) == 0
      and depth(under_arrow(leaf, result[i], edge), edge, result[i]) == 0
  }

  // However crowded it is, no arrow is in the binding strip, off its page or under a page number.
  claim every i, sided in arrows {
    under = under_arrow(leaf, result[i], sided.arrow.edge)
    leaf.spread.page(leaf.format, sided.arrow.side).contains(under)
      and not under.overlaps(leaf.spread.strip(leaf.format))
      and not under.overlaps(leaf.under_folio(:first))
      and not under.overlaps(leaf.under_folio(:second))
  }

  claim every i, sided in arrows {
    is_best_position(
      leaf,
      sided,
      sided.arrow.edge.position_of(result[i]),
      marks + under_arrows(leaf, arrows, result[..i]),
      trail,
    )
  }

  var tips = List<Point>(), taken: List<Area> = marks
  for done, sided in arrows {
    invariant tips.size == done and taken == marks + under_arrows(leaf, arrows, tips)
    invariant every i in 0..done {
      under = under_arrow(leaf, tips[i], arrows[i].arrow.edge)
      leaf.spread.page(leaf.format, arrows[i].arrow.side).contains(under)
        and not under.overlaps(leaf.under_folio(arrows[i].arrow.side))
    }

    // Each arrow so far had the best spot that was left for it.
    invariant every i in 0..done {
      is_best_position(
        leaf,
        arrows[i],
        arrows[i].arrow.edge.position_of(tips[i]),
        marks + under_arrows(leaf, arrows, tips[..i]),
        trail,
      )
    }

    tip = tip_at(leaf, sided.arrow, position_for(leaf, sided, taken, trail))
    tips.push(tip)
    taken.push(under_arrow(leaf, tip, sided.arrow.edge))
  }

  tips
}

// The ground under the first few arrows, given their tips.
spec fn under_arrows(leaf: Leaf, arrows: [SidedArrow], tips: [Point]) -> [Area] {
  last = tips.size - 1
  sided = arrows.get(last) else return []
  under_arrows(leaf, arrows, tips[..last]) + [under_arrow(leaf, tips[last], sided.arrow.edge)]
}

// In print it covers the trail only if its edge has no room that's clear of it, and it's then
// placed as if there were no trail.
spec fn is_best_position(
  leaf: Leaf,
  sided: SidedArrow,
  chosen: Int,
  taken: [Area],
  trail: Trail,
) -> Bool {
  opaque
  (starts, legs) = (starts_for(leaf, sided), avoided(leaf, trail))
  is_nearest_room(leaf, sided.arrow, starts, chosen, taken, legs)
    and (counts_as_clear(leaf, sided.arrow, chosen, taken, legs)
      or is_nearest_room(leaf, sided.arrow, starts, chosen, taken, []))
}

spec fn avoided(leaf: Leaf, trail: Trail) -> [Leg] {
  if leaf.medium == :print { trail.legs[..] } else { [] }
}

// It overlaps what's taken, or one of the legs, only if there's no room anywhere on its edge, and
// otherwise slides no further than it needs to.
spec fn is_nearest_room(
  leaf: Leaf,
  arrow: Arrow,
  starts: (Int, Int),
  chosen: Int,
  taken: [Area],
  legs: [Leg],
) -> Bool {
  opaque
  ends = ends_of(leaf, arrow)
  every position in ends.0..=ends.1 {
    if counts_as_clear(leaf, arrow, position, taken, legs) {
      counts_as_clear(leaf, arrow, chosen, taken, legs)
        and slide_to(chosen, starts) <= slide_to(position, starts)
    }
  }
}

// The arrow is on its page, and off the page number, what's taken and the legs.
spec fn counts_as_clear(
  leaf: Leaf,
  arrow: Arrow,
  position: Int,
  taken: [Area],
  legs: [Leg],
) -> Bool {
  under = under_arrow(leaf, tip_at(leaf, arrow, position), arrow.edge)
  leaf.spread.page(leaf.format, arrow.side).contains(under)
    and not under.overlaps(leaf.under_folio(arrow.side))
    and (every area in taken { not under.overlaps(area) })
    and not covers(leaf, arrow, position, legs)
}

spec fn covers(leaf: Leaf, arrow: Arrow, position: Int, legs: [Leg]) -> Bool {
  opaque

  claim if legs.is_empty() { not result }

  any leg in legs {
    passes_through(leg, near_arrow(leaf, tip_at(leaf, arrow, position), arrow.edge))
  }
}

fn position_for(leaf: Leaf, sided: SidedArrow, taken: [Area], trail: Trail) -> Int {
  spec ends = ends_of(leaf, sided.arrow)
  spec all_legs = avoided(leaf, trail)
  claim counts_as_clear(leaf, sided.arrow, result, [], [])
  claim is_best_position(leaf, sided, result, taken, trail)

  // Where there's room on the side of the trail that suits it, it goes there.
  claim if is_clear(leaf, sided.arrow, starts_for(leaf, sided).0, taken, all_legs) {
    result == starts_for(leaf, sided).0
  }

  // This is why the last search can't fail.
  prove counts_as_clear(leaf, sided.arrow, (ends.0 + ends.1) / 2, [], [])

  (starts, legs) = (starts_for(leaf, sided), legs_to_avoid(leaf, sided.arrow, trail))
  prove every position in ends.0..=ends.1 {
    counts_as_clear(leaf, sided.arrow, position, taken, legs)
      == counts_as_clear(leaf, sided.arrow, position, taken, all_legs)
  }

  if nearest_room(leaf, sided.arrow, starts, taken, legs) is some(found) {
    prove ends.0 <= found <= ends.1 and counts_as_clear(leaf, sided.arrow, found, taken, all_legs)
    prove is_nearest_room(leaf, sided.arrow, starts, found, taken, all_legs)
    prove is_best_position(leaf, sided, found, taken, trail)
    return found
  }

  prove every position in ends.0..=ends.1 {
    not counts_as_clear(leaf, sided.arrow, position, taken, all_legs)
  }

  if nearest_room(leaf, sided.arrow, starts, taken, []) is some(found) {
    prove is_nearest_room(leaf, sided.arrow, starts, found, taken, all_legs)
    return found
  }

  prove every position in ends.0..=ends.1 {
    not counts_as_clear(leaf, sided.arrow, position, taken, [])
  }

  found = nearest_room(leaf, sided.arrow, starts, [], [])
    else panic("the middle of an edge is clear of the page number")

  prove is_nearest_room(leaf, sided.arrow, starts, found, taken, all_legs)
  prove is_nearest_room(leaf, sided.arrow, starts, found, taken, [])
  found
}

// In print, the few legs that this arrow could touch, anywhere on its edge.
fn legs_to_avoid(leaf: Leaf, arrow: Arrow, trail: Trail) -> List<Leg> {
  claim every position in ends_of(leaf, arrow).0..=ends_of(leaf, arrow).1 {
    covers(leaf, arrow, position, result) == covers(leaf, arrow, position, avoided(leaf, trail))
  }

  if leaf.medium == :screen { return [] }

  (low, high) = ends_of(leaf, arrow)
  first = near_arrow(leaf, tip_at(leaf, arrow, low), arrow.edge)
  last = near_arrow(leaf, tip_at(leaf, arrow, high), arrow.edge)
  swept = Area { ..first, right: last.right, bottom: last.bottom }
  legs = trail.legs_through(swept)

  prove every position in low..=high {
    covers(leaf, arrow, position, legs) == covers(leaf, arrow, position, trail.legs)
  } by {
    near = near_arrow(leaf, tip_at(leaf, arrow, position), arrow.edge)
    prove swept.contains(near)
    prove (any leg in legs { passes_through(leg, near) })
      == any leg in trail.legs { passes_through(leg, near) }
  }

  legs
}

// An arrow starts beside the trail, on either side, and slides until there's room for it.
fn nearest_room(leaf: Leaf, arrow: Arrow, starts: (Int, Int), taken: [Area], legs: [Leg]) -> Int? {
  spec ends = ends_of(leaf, arrow)
  claim if result is some(found) {
    ends.0 <= found <= ends.1 and counts_as_clear(leaf, arrow, found, taken, legs)
  }

  claim if result is some(found) { is_nearest_room(leaf, arrow, starts, found, taken, legs) }
  claim if counts_as_clear(leaf, arrow, starts.0, taken, legs) { result == starts.0 }
  claim every position in ends.0..=ends.1 {
    if counts_as_clear(leaf, arrow, position, taken, legs) {
      result is some(found) and slide_to(found, starts) <= slide_to(position, starts)
    }
  }

  (best, other) = starts
  (low, high) = ends_of(leaf, arrow)
  for slide in 0..=max(best - low, high - best) {
    invariant every tried in low..=high {
      slide_to(tried, (best, other)) >= slide
        or not counts_as_clear(leaf, arrow, tried, taken, legs)
    }

    for position in [best - slide, best + slide, other - slide, other + slide] {
      if is_clear(leaf, arrow, position, taken, legs) { return position }
    }
  }

  none
}

spec fn slide_to(position: Int, starts: (Int, Int)) -> Int {
  min((position - starts.0).abs(), (position - starts.1).abs())
}

fn is_clear(leaf: Leaf, arrow: Arrow, position: Int, taken: [Area], legs: [Leg]) -> Bool {
  claim result == counts_as_clear(leaf, arrow, position, taken, legs)

  // So a search between the ends misses no room.
  claim if result { ends_of(leaf, arrow).0 <= position <= ends_of(leaf, arrow).1 }

  tip = tip_at(leaf, arrow, position)
  (under, near) = (under_arrow(leaf, tip, arrow.edge), near_arrow(leaf, tip, arrow.edge))
  leaf.spread.page(leaf.format, arrow.side).contains(under)
    and not under.overlaps(leaf.under_folio(arrow.side))
    and not taken.any(area => under.overlaps(area))
    and not legs.any(leg => leg.enters(near))
}

// The positions on each side of the trail, with the one that suits the arrow first.
fn starts_for(leaf: Leaf, sided: SidedArrow) -> (Int, Int) {
  spec aside = if sided.is_on_right {
    leaf.meters(beside_trail)
  } else {
    -leaf.meters(beside_trail)
  }

  spec point = sided.arrow.point
  claim result == match sided.arrow.edge {
    :north => (point.x + aside, point.x - aside)
    :east => (point.y + aside, point.y - aside)
    :south => (point.x - aside, point.x + aside)
    :west => (point.y - aside, point.y + aside)
  }

  crossing = sided.arrow.edge.position_of(sided.arrow.point)
  (before, after) = (crossing - leaf.meters(beside_trail), crossing + leaf.meters(beside_trail))
  is_right_after = sided.arrow.edge is :north | :east
  if sided.is_on_right == is_right_after { (after, before) } else { (before, after) }
}

// The lowest and highest positions on the edge of the page that an arrow is for.
fn ends_of(leaf: Leaf, arrow: Arrow) -> (Int, Int) {
  page = leaf.spread.page(leaf.format, arrow.side)
  if arrow.edge is :north | :south { (page.left, page.right) } else { (page.top, page.bottom) }
}

fn tip_at(leaf: Leaf, arrow: Arrow, position: Int) -> Point {
  page = leaf.spread.page(leaf.format, arrow.side)
  match arrow.edge {
    :north => Point(position, page.top)
    :south => Point(position, page.bottom)
    :west => Point(page.left, position)
    :east => Point(page.right, position)
  }
}
