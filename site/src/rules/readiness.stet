// Whether a book is ready for the printer. The verdict, the buttons and Fit the book all ask here.
import ./coverage { Coverage, is_in }
import ./findings { Place, Route, is_printed, standing, trail_coverage }
import ./layout { Layout }

// What stands between a layout and the printer.
pub data Readiness { coverage: Coverage, lost_places: List<Place>, pages_over: Int }

pub spec fn is_whole(layout: Layout, route: Route) -> Bool {
  (every meter in 0..route.trail.length { is_printed(layout, route.trail, meter) })
    and every place in route.places { standing(layout, place.point) == :covered }
}

pub fn of(layout: Layout, route: Route) -> Readiness {
  claim every meter in 0..route.trail.length {
    is_in(result.coverage.gaps, meter) != is_printed(layout, route.trail, meter)
  }

  claim every place in route.places {
    result.lost_places.has(place) == (standing(layout, place.point) != :covered)
  }

  claim result.loses_nothing() == is_whole(layout, route)
  claim result.is_ready()
    == (is_whole(layout, route) and 2 * layout.spreads.size <= layout.allowance)

  Readiness {
    coverage: trail_coverage(layout, route.trail),
    lost_places: route.places.filter(place => standing(layout, place.point) != :covered),
    pages_over: layout.pages_over(),
  }
}

pub fn Readiness.loses_nothing(self) -> Bool {
  @coverage.gaps.is_empty() and @lost_places.is_empty()
}

pub fn Readiness.is_ready(self) -> Bool { @loses_nothing() and @pages_over == 0 }

pub fn Readiness.in_words(self) -> Text {
  if @is_ready() { return "Ready for the printer" }
  if @pages_over == 0 { return "Not ready to print" }
  "{if @loses_nothing() { "All there, but" } else { "Gaps, and" }} {@pages_over} pages over"
}
