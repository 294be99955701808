// Fit the book: makes a layout ready for the printer, and keeps as many of its spreads as it can.
import ./book
import ./findings { Route }
import ./layout { Layout, adds_no_overhang, differs_only_in_spreads, keeps_pins }
import ./planner
import ./readiness { is_whole }
import ./salvage
import ./spread { Spread }

// `shortest` is how many pages the shortest book that was found takes.
pub type Outcome = fitted(Layout) | too_long(shortest: Int)

spec fn has_all(now: Layout, was: Layout) -> Bool {
  every spread in was.spreads { now.spreads.has(spread) }
}

// Each spread that was there is either just as it was, or gone.
spec fn alters_none(now: Layout, was: Layout) -> Bool {
  every spread in now.spreads {
    every hers in was.spreads { hers.id != spread.id or hers == spread }
  }
}

pub fn fit(layout: Layout, route: Route) -> Outcome {
  claim if result is :fitted(now) {
    is_whole(now, route) and 2 * now.spreads.size <= now.allowance
  }

  claim if result is :fitted(now) {
    differs_only_in_spreads(now, layout) and keeps_pins(now, layout) and alters_none(now, layout)
  }

  claim if result is :fitted(now) { adds_no_overhang(now, layout) }

  // No spread is given up for a page that's then left blank.
  claim if result is :fitted(now) {
    has_all(now, layout) or 2 * now.spreads.size == now.allowance
  }

  claim if filled(layout, route) returns full {
    match result {
      :fitted(now) => has_all(now, layout) or full.page_count() > layout.allowance
      :too_long(shortest) => layout.allowance < shortest <= full.page_count()
    }
  }

  // It may be enough to fill the gaps, or if there are none, to remove some spares.
  mended = if readiness.of(layout, route).loses_nothing() {
    shortened(layout, [], route)
  } else {
    filled(layout, route)
  }

  if mended.pages_over() == 0 { return :fitted(mended) }

  // The search can miss a book that the planner finds, so that one is tried too.
  salvaged = rebuilt(layout, salvage.search(layout, route), route)
  fresh = rebuilt(layout, laid_afresh(layout, route).spreads, route)
  best = if rank(fresh, layout) < rank(salvaged, layout) { fresh } else { salvaged }
  if best.pages_over() == 0 { return :fitted(best) }
  :too_long(min(best.page_count(), mended.page_count()))
}

pub fn Outcome.in_words(self, was: Layout) -> Text {
  match self {
    :fitted(now) => {
      kept = count_kept(now, was)
      (removed, added) = (was.spreads.size - kept, now.spreads.size - kept)
      "Kept {kept.with_noun("spread", "spreads")}, removed {removed} and added {added}."
    }
    :too_long(shortest) =>
      "Found no way to fit {was.allowance} pages. The shortest book found takes {shortest}."
  }
}

// Books that fit come first, and of those, the ones that keep most.
fn rank(now: Layout, was: Layout) -> (Int, Int) {
  (max(now.page_count(), now.allowance), -count_kept(now, was))
}

fn count_kept(now: Layout, was: Layout) -> Size {
  was.spreads.count(spread => now.spreads.has(spread))
}

fn filled(take layout: Layout, route: Route) -> Layout {
  claim is_whole(result, route)
  claim differs_only_in_spreads(result, old layout) and has_all(result, old layout)
  claim result.spreads.size >= old layout.spreads.size and adds_no_overhang(result, old layout)

  planner.fill_gaps(edit layout, route)
  layout
}

fn laid_afresh(take layout: Layout, route: Route) -> Layout {
  layout.clear()
  filled(layout, route)
}

fn are_alike(a: Spread, b: Spread) -> Bool {
  a.center == b.center and a.orientation == b.orientation
}

// Adds the wanted spreads that the layout has nothing like, and then makes room for them. In that
// order, no new spread takes over the id of one that goes.
fn rebuilt(take layout: Layout, wanted: [Spread], route: Route) -> Layout {
  claim is_whole(result, route)
  claim differs_only_in_spreads(result, old layout) and keeps_pins(result, old layout)
  claim alters_none(result, old layout) and adds_no_overhang(result, old layout)
  claim has_all(result, old layout) or 2 * result.spreads.size >= result.allowance

  for spread in wanted {
    if not layout.spreads.any(other => are_alike(other, spread)) {
      layout.add(spread.center, spread.orientation)
    }
  }

  // The wanted spreads should leave no gaps, but this way nothing has to be proved of the search.
  full = filled(layout, route)
  prove has_all(full, old layout)
  shortened(full, wanted, route)
}

// Removes spares, starting from the back of the book, until it's short enough. It leaves one like
// each wanted spread, even if that's spare, since it may be there for the planner's margins.
fn shortened(take layout: Layout, wanted: [Spread], route: Route) -> Layout {
  claim if is_whole(old layout, route) { is_whole(result, route) }
  claim differs_only_in_spreads(result, old layout) and keeps_pins(result, old layout)
  claim has_all(old layout, result) and result.spreads.size <= old layout.spreads.size
  claim result == old layout or 2 * result.spreads.size >= result.allowance
  claim if 2 * old layout.spreads.size <= old layout.allowance { result == old layout }

  for opening in reverse book.bind(layout, route.trail) {
    if layout.pages_over() == 0 { break }
    spread = opening.spread
    has_twin = layout.spreads.count(other => are_alike(other, spread)) > 1
    if not has_twin and wanted.any(other => are_alike(other, spread)) { continue }

    var without = copy layout
    without.remove(spread.id)
    if readiness.of(without, route).loses_nothing() { layout = without }
  }

  layout
}
