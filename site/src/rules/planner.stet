// Adds spreads to a layout until nothing is lost. It's a beam search along the trail, so it finds a
// short book, but not always the shortest.
import ./coverage { Span }
import ./findings { Place, Route, is_printed, standing, trail_coverage }
import ./ground { Area, Point, sheet }
import ./layout { Layout, adds_no_overhang, differs_only_in_spreads, has_largest_id }
import ./spread {
  Format, Orientation, Scale, Spread, nearest_center, page_height_mm, page_width_mm,
}
import ./trail { Trail, is_inside, is_inside_larger }

// How many unfinished books are kept after each spread.
const beam_width = 10

// How far apart the positions that are tried for a spread are, on paper.
const stride_mm = 10

// The trail is cut into targets of this many meters.
const piece_length = 150

// How much map there has to be on each side of the trail, and of a place.
const trail_margin_mm = 2
const place_margin_mm = 6

// Some ground that has to fit on one page, and how far along the trail it is.
pub data Target { area: Area, distance: Int }

// An unfinished book: the spreads so far, and what they leave, in walking order.
data Draft { spreads: List<Spread>, targets: List<Target> }

// A spread that could be added to a draft. It would leave `remaining` targets, the first of which
// is at the distance `reached`.
data Step { draft: Size, spread: Spread, remaining: Int, reached: Int }

pub fn fill_gaps(edit layout: Layout, route: Route) {
  claim differs_only_in_spreads(layout, old layout)
  claim layout.spreads.size >= old layout.spreads.size
  claim keeps_spreads(layout, old layout) and adds_no_overhang(layout, old layout)

  // Nothing is left red.
  claim every meter in 0..route.trail.length { is_printed(layout, route.trail, meter) }
  claim every place in route.places { is_shown(layout, place.point) }

  lost = targets(layout, route)
  add_all(edit layout, cover(lost, layout.format))

  prove every target in lost { is_on_a_page(target.area, layout.spreads, layout.format) }
  prove every target in lost {
    every meter in 0..route.trail.length {
      if is_inside(route.trail, meter, target.area) { is_printed(layout, route.trail, meter) }
    }
  } by {
    prints_all_of(layout, route.trail, target.area)
  }
}

fn add_all(edit layout: Layout, spreads: [Spread]) {
  // Otherwise they'd be moved as they're added.
  proved require every spread in spreads { spread.is_on_sheet(layout.format) }
  claim differs_only_in_spreads(layout, old layout)
  claim layout.spreads.size == old layout.spreads.size + spreads.size
  claim keeps_spreads(layout, old layout) and adds_no_overhang(layout, old layout)
  claim every spread in spreads {
    any added in layout.spreads {
      added.center == spread.center and added.orientation == spread.orientation
    }
  }

  for spread in spreads { layout.add(spread.center, spread.orientation) }
}

proof fn prints_all_of(layout: Layout, trail: Trail, area: Area) {
  require is_on_a_page(area, layout.spreads, layout.format)
  claim every meter in 0..trail.length {
    if is_inside(trail, meter, area) { is_printed(layout, trail, meter) }
  }

  if layout.spreads.first_where(spread => spread.page(layout.format, :first).contains(area))
      is some(spread) {
    is_inside_larger(trail, area, spread.page(layout.format, :first))
  }

  if layout.spreads.first_where(spread => spread.page(layout.format, :second).contains(area))
      is some(spread) {
    is_inside_larger(trail, area, spread.page(layout.format, :second))
  }
}

// Adds a spread over the first thing that's lost, or else in the middle of the sheet. Returns its
// id.
pub fn add_one(edit layout: Layout, route: Route) -> Int {
  claim differs_only_in_spreads(layout, old layout)
  claim keeps_spreads(layout, old layout) and layout.spreads.size == old layout.spreads.size + 1
  claim layout.find(result) is not none and (old layout).find(result) is none
  claim adds_no_overhang(layout, old layout)

  draft = Draft { spreads: [], targets: targets(layout, route) }
  if draft.targets.is_empty() { return layout.add(sheet.center(), :upright) }

  best = most_promising(steps_from(draft, 0, layout.format))[0].spread
  layout.add(best.center, best.orientation)
}

// Each spread that was there still is, and they come before the new ones while the ids last.
spec fn keeps_spreads(now: Layout, was: Layout) -> Bool {
  every i, spread in was.spreads {
    if has_largest_id(now) { now.spreads.has(spread) } else { now.spreads.get(i) == spread }
  }
}

spec fn is_shown(layout: Layout, point: Point) -> Bool {
  any spread in layout.spreads { spread.shows(layout.format, point) }
}

spec fn is_on_a_page(area: Area, spreads: [Spread], format: Format) -> Bool {
  any spread in spreads {
    spread.page(format, :first).contains(area) or spread.page(format, :second).contains(area)
  }
}

spec fn is_targeted(targets: [Target], trail: Trail, meter: Int) -> Bool {
  any target in targets { is_inside(trail, meter, target.area) }
}

fn targets(layout: Layout, route: Route) -> List<Target> {
  claim every meter in 0..route.trail.length {
    is_printed(layout, route.trail, meter) or is_targeted(result, route.trail, meter)
  }

  claim every place in route.places {
    is_shown(layout, place.point) or any target in result { target.area.has(place.point) }
  }

  scale = layout.format.scale
  var found = List<Target>()
  gaps = trail_coverage(layout, route.trail).gaps
  for done, gap in gaps {
    invariant every earlier in gaps[..done] {
      every meter in earlier.from..earlier.to { is_targeted(found, route.trail, meter) }
    }

    found.extend(targets_along(gap, route.trail, scale))
  }

  for place in route.places {
    if standing(layout, place.point) == :covered { continue }
    found.push(target_at(place, scale))
  }

  found.sorted_by(target => target.distance)
}

pub fn target_at(place: Place, scale: Scale) -> Target {
  Target { area: Area.around([place.point], place_margin_mm * scale), distance: place.distance }
}

pub fn targets_along(gap: Span, trail: Trail, scale: Scale) -> List<Target> {
  claim every meter in gap.from..gap.to { is_targeted(result, trail, meter) }

  var found = List<Target>(), distance = gap.from
  while distance < gap.to {
    // The pieces so far leave no meter out.
    invariant every meter in gap.from..distance { is_targeted(found, trail, meter) }

    piece = Span(distance, min(distance + piece_length, gap.to))
    area = Area.around(trail.points_along(piece), trail_margin_mm * scale)
    found.push(Target { area, distance })
    distance = piece.to
  }

  found
}

fn cover(targets: List<Target>, format: Format) -> List<Spread> {
  claim every target in targets { is_on_a_page(target.area, result, format) }
  claim every spread in result { spread.is_on_sheet(format) }

  var drafts: List<Draft> = [Draft { spreads: [], targets }]
  loop {
    invariant every draft in drafts {
      every target in targets {
        draft.targets.has(target) or is_on_a_page(target.area, draft.spreads, format)
      }
    }

    invariant every draft in drafts {
      every spread in draft.spreads { spread.is_on_sheet(format) }
    }

    if drafts.first_where(draft => draft.targets.is_empty()) is some(done) { return done.spreads }

    var steps = List<Step>()
    for index, draft in drafts { steps.extend(steps_from(draft, index, format)) }

    if steps.is_empty() { panic("any one target fits on a page") }
    drafts = most_promising(steps).map(step => Draft {
      spreads: drafts[step.draft].spreads + [step.spread],
      targets: drafts[step.draft].targets.filter(
        target => not fits(target, pages_of(step.spread, format))
      ),
    })
  }
}

// Every step takes in the draft's first target, so the search always ends.
fn steps_from(draft: Draft, index: Size, format: Format) -> List<Step> {
  claim every step in result { step.spread.is_on_sheet(format) }

  first = draft.targets[0]
  reach = Area.around([first.area.center()], 2 * page_width_mm * format.scale)
  nearby = draft.targets.filter(target => reach.contains(target.area))

  var steps = List<Step>()
  for spread in spreads_over(first.area.center(), format) {
    pages = pages_of(spread, format)
    if not fits(first, pages) { continue }

    remaining = draft.targets.size - nearby.count(target => fits(target, pages))
    next = draft.targets.find_where(target => not fits(target, pages)) else (draft.targets.size - 1)
    steps.push(Step { draft: index, spread, remaining, reached: draft.targets[next].distance })
  }

  steps
}

// Trail that's printed beyond a gap counts, but less, since a later spread has to go back for the
// gap. Steps that get about as far as a better one are left out, to keep the beam varied.
fn most_promising(steps: [Step]) -> List<Step> {
  claim every step in result { steps.has(step) }

  var chosen = List<Step>()
  for step in steps.sorted_by(step => 3 * step.remaining * piece_length - step.reached) {
    is_repeat = chosen.any(
      other => (other.remaining - step.remaining).abs() <= 2
        and (other.reached - step.reached).abs() <= 2 * piece_length
    )
    if not is_repeat { chosen.push(step) }
    if chosen.size == beam_width { break }
  }

  chosen
}

// Their ids mean nothing until they're added to a layout.
fn spreads_over(point: Point, format: Format) -> List<Spread> {
  claim every spread in result { spread.is_on_sheet(format) }

  var spreads = List<Spread>()
  for across_mm in -page_width_mm..=page_width_mm by stride_mm {
    for along_mm in -page_height_mm / 2..=page_height_mm / 2 by stride_mm {
      (across, along) = (across_mm * format.scale, along_mm * format.scale)
      spreads.push(Spread {
        id: 0,
        center: nearest_center(point.shifted(across, along), :upright, format),
        orientation: :upright,
      })

      spreads.push(Spread {
        id: 0,
        center: nearest_center(point.shifted(along, across), :sideways, format),
        orientation: :sideways,
      })
    }
  }

  spreads
}

fn pages_of(spread: Spread, format: Format) -> (Area, Area) {
  (spread.page(format, :first), spread.page(format, :second))
}

fn fits(target: Target, pages: (Area, Area)) -> Bool {
  pages.0.contains(target.area) or pages.1.contains(target.area)
}
