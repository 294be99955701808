// Looks for a whole book that needs few new spreads, because it makes the most of the editor's own.
// It's a beam search along the trail, like the planner's, but each step may take one of hers. It
// only proposes a book, and fitting.stet makes sure of it.
import bitset { BitSet }
import ./coverage { Span }
import ./findings { Route, spans_on, standing, trail_coverage }
import ./ground { Area, Point }
import ./layout { Layout }
import ./planner { Target, target_at, targets_along }
import ./spread { Format, Orientation, Side, Spread, centers_on_sheet, page_width_mm }

// How many unfinished books are kept after each spread, for each number of new spreads in them.
const beam_width = 16

// Something that no pinned spread prints. A new spread has to fit its target, margins and all, but
// the spreads of hers in `printed_by` do as they are.
data Need { target: Target, printed_by: List<Spread> }

// A spread that a book could have, and the positions of the needs that it meets.
data Offer { spread: Spread, is_new: Bool, meets: BitSet }

type Axis = x | y

// One coordinate for a new spread's center, and the needs that it allows the spread to meet.
data Stop { at: Int, meets: BitSet }

// An unfinished book, and the positions of the needs that it leaves.
data Draft { spreads: List<Spread>, new_count: Int, unmet: BitSet }

// Returns the spreads to go with the pinned ones. Of the books that it finds within the allowance,
// that's the one with the fewest new spreads, and if there's none, it's the shortest. The allowance
// only says when to stop, so a book that's found with one allowance is found with any larger one.
pub fn search(layout: Layout, route: Route) -> List<Spread> {
  needs = needs_of(layout, route)
  room = layout.allowance / 2 - layout.spreads.count(spread => spread.is_pinned)
  var offers = Map<Int, List<Offer>>(), best: Draft? = none, size = 0
  var drafts: List<Draft> = [
    Draft { spreads: [], new_count: 0, unmet: BitSet().complement(needs.size) },
  ]
  loop {
    if drafts.first_where(draft => draft.unmet.is_empty()) is some(done) { best = done }
    if best is some(found) {
      drafts.retain(draft => draft.new_count < found.new_count)
      if size >= room or drafts.is_empty() { return found.spreads }
    }

    // Every step meets its draft's first need, so the search always ends.
    var next = List<Draft>()
    for draft in drafts {
      first = first_unmet(draft)
      if not offers.has(first) { offers[first] = offers_for(first, needs, layout.format) }
      for offer in offers[first] { next.push(extended(draft, offer)) }
    }

    drafts = most_promising(next, needs.size)
    size += 1
  }
}

// The trail is cut wherever it enters or leaves a page of hers, so each has all of a need or none.
fn needs_of(layout: Layout, route: Route) -> List<Need> {
  var pinned = copy layout
  pinned.clear()
  format = layout.format
  hers = layout.spreads.filter(spread => not spread.is_pinned)
  printed = hers.map(spread => (spread, spans_on(spread, format, route.trail)))
  ends = printed.flat_map(((_, spans)) => spans.flat_map(span => [span.from, span.to])).sorted()

  var needs = List<Need>()
  for gap in trail_coverage(pinned, route.trail).gaps {
    cuts = [gap.from] + ends.filter(end => gap.has(end)) + [gap.to]
    for i in 1..cuts.size {
      printed_by =
        printed.filter(((_, spans)) => spans.any(span => span.has(cuts[i - 1]))).map(it => it.0)
      for target in targets_along(Span(cuts[i - 1], cuts[i]), route.trail, format.scale) {
        needs.push(Need { target, printed_by })
      }
    }
  }

  for place in route.places {
    if standing(pinned, place.point) == :covered { continue }
    printed_by = hers.filter(spread => spread.shows(format, place.point))
    needs.push(Need { target: target_at(place, format.scale), printed_by })
  }

  needs.sorted_by(need => need.target.distance)
}

fn first_unmet(draft: Draft) -> Size { draft.unmet.first_from(0) else panic("it's unfinished") }

// The spreads that meet the need at `first`, for a draft that has met all those before it.
fn offers_for(first: Size, needs: [Need], format: Format) -> List<Offer> {
  ahead = List.filled_by(needs.size - first, i => Size(first + i))
  reach = needs[first].target.area.grown(2 * page_width_mm * format.scale)
  nearby = ahead.map(i => (i, needs[i].target.area)).filter(((_, area)) => reach.contains(area))

  // A page has an area if it has its width and its height, so x and y are found separately.
  var tried = List<Offer>()
  for orientation in Orientation.all {
    pages =
      Side.all.map(side => Spread { id: 0, center: Point(0, 0), orientation }.page(format, side))
    centers = centers_on_sheet(orientation, format)
    rows = stops_along(:y, nearby, pages, centers)
    for column in stops_along(:x, nearby, pages, centers) {
      for row in rows {
        var meets = copy column.meets
        meets.retain_all(row.meets)
        spread = Spread { id: 0, center: Point(column.at, row.at), orientation }
        tried.push(Offer { spread, is_new: true, meets })
      }
    }
  }

  var offers = unbeaten(tried, offer => offer.meets)
  for spread in needs[first].printed_by {
    meets = BitSet.of(ahead.filter(i => needs[i].printed_by.has(spread)))
    offers.push(Offer { spread, is_new: false, meets })
  }

  offers
}

table extent(axis: Axis, area: Area) -> (Int, Int) {
  :x | _ => (area.left, area.right)
  :y | _ => (area.top, area.bottom)
}

// Where to put a center, on one axis, so that a page has the first of the areas. A spread loses
// nothing by sliding on until a page's edge meets an area's, or it runs out of `centers`, so only
// those spots are tried. The pages are those of a spread that's centered on (0, 0).
fn stops_along(axis: Axis, areas: [(Size, Area)], pages: [Area], centers: Area) -> List<Stop> {
  (start, end) = extent(axis, centers)
  windows = pages.map(page => extent(axis, page))
  extents = areas.map(((i, area)) => (i, extent(axis, area)))
  spots = extents.flat_map(((_, (low, _))) => windows.map(it => (low - it.0).clamp(start, end)))

  var stops = List<Stop>()
  for at in Set.of(spots) {
    if not is_in_window(extents[0].1, windows, at) { continue }
    var meets = BitSet()
    for (i, wanted) in extents {
      if is_in_window(wanted, windows, at) { meets.add(i) }
    }

    stops.push(Stop { at, meets })
  }

  unbeaten(stops, stop => stop.meets)
}

fn is_in_window(wanted: (Int, Int), windows: [(Int, Int)], at: Int) -> Bool {
  windows.any(((from, to)) => at + from <= wanted.0 and wanted.1 <= at + to)
}

// Leaves out each choice that meets only needs that one other does.
fn unbeaten<T: Copy>(choices: [T], meets: fn(T) -> BitSet) -> List<T> {
  var kept = List<T>(), sets = List<BitSet>()
  for choice in choices.sorted_by(it => -meets(it).count()) {
    met = meets(choice)
    if sets.any(other => other.has_all(met)) { continue }
    kept.push(choice)
    sets.push(met)
  }

  kept
}

fn extended(take draft: Draft, offer: Offer) -> Draft {
  draft.spreads.push(offer.spread)
  if offer.is_new { draft.new_count += 1 }
  draft.unmet.remove_all(offer.meets)
  draft
}

// They come back with the fewest new spreads first. Needs that are met beyond a gap count, but
// less, as in the planner. A draft is left out if one before it has met all the needs that it has.
fn most_promising(drafts: [Draft], need_count: Int) -> List<Draft> {
  var chosen = List<Draft>()
  for draft in drafts.sorted_by(
    it => (it.new_count, 3 * it.unmet.count() - (it.unmet.first_from(0) else need_count))
  ) {
    is_full = chosen.get(chosen.size - beam_width)?.new_count == draft.new_count
    if not is_full and not chosen.any(other => draft.unmet.has_all(other.unmet)) {
      chosen.push(draft)
    }
  }

  chosen
}
