// What each spread alone prints, which is what the book would lose without it.
import ./coverage { Span, is_in }
import ./findings { Place, Route, is_printed, prints, standing, trail_coverage }
import ./ground { Point }
import ./layout { Layout }
import ./spread { Spread }
import ./trail { Trail }

// The places are in the route's order.
pub data Worth { id: Int, meters: Int, places: List<Place> }

pub fn Worth.is_spare(self) -> Bool { @meters == 0 and @places.is_empty() }

pub fn Worth.in_words(self) -> Text {
  if @is_spare() { return "Spare: nothing is lost without it" }

  var parts = @places.map(place => place.name)
  if @meters > 0 { parts.insert(0, "{@meters.with_commas()} m of trail") }
  "Only here: {parts.join(", ")}"
}

// Some trail that's on one of a spread's pages.
data Share { id: Int, span: Span }

spec fn is_printed_elsewhere(layout: Layout, id: Int, trail: Trail, meter: Int) -> Bool {
  any other in layout.spreads {
    other.id != id and prints(other, layout.format, trail, meter)
  }
}

spec fn is_worth_of(worth: Worth, spread: Spread, layout: Layout, route: Route) -> Bool {
  meters = range_list(0, route.trail.length)
  worth.id == spread.id
    and worth.meters
      == meters.count(meter => is_printed(layout, route.trail, meter))
        - meters.count(meter => is_printed_elsewhere(layout, spread.id, route.trail, meter))
    and worth.places == route.places.filter(place => is_only_to_show(layout, spread, place.point))
}

pub fn of_each(layout: Layout, route: Route) -> List<Worth> {
  claim result.size == layout.spreads.size
  claim every i, spread in layout.spreads { is_worth_of(result[i], spread, layout, route) }

  // This runs at every move of a drag, so the trail is walked only once for each page.
  shares = shares_of(layout, route.trail)
  covered = coverage.measure(route.trail.length, shares.map(share => share.span)).covered
  prove covered
    == range_list(0, route.trail.length).count(meter => is_printed(layout, route.trail, meter))

  var worths = List<Worth>()
  for done, spread in layout.spreads {
    invariant worths.size == done
    invariant every i in 0..done { is_worth_of(worths[i], layout.spreads[i], layout, route) }

    elsewhere = covered_elsewhere(shares, spread.id, route.trail.length)
    prove elsewhere == range_list(0, route.trail.length)
      .count(meter => is_printed_elsewhere(layout, spread.id, route.trail, meter))

    places = route.places.filter(place => is_only_to_show(layout, spread, place.point))
    worths.push(Worth { id: spread.id, meters: covered - elsewhere, places })
  }

  worths
}

// Removing a spread loses exactly what it was said to be worth. `after` is what `Layout.remove`
// claims to leave.
pub proof fn removing_loses_its_worth(before: Layout, after: Layout, index: Int, route: Route) {
  require 0 <= index < before.spreads.size
  require after.format == before.format
  require after.spreads == before.spreads.filter(spread => spread.id != before.spreads[index].id)

  spec worth = of_each(before, route)[index]
  claim trail_coverage(after, route.trail).missing
    == trail_coverage(before, route.trail).missing + worth.meters
  claim every place in route.places {
    worth.places.has(place)
      == (standing(before, place.point) == :covered and standing(after, place.point) != :covered)
  }
}

spec fn is_shared(shares: [Share], meter: Int) -> Bool {
  any share in shares { share.span.has(meter) }
}

spec fn is_shared_elsewhere(shares: [Share], id: Int, meter: Int) -> Bool {
  any share in shares { share.id != id and share.span.has(meter) }
}

fn shares_of(layout: Layout, trail: Trail) -> List<Share> {
  claim every meter in 0..trail.length {
    is_shared(result, meter) == is_printed(layout, trail, meter)
  }

  claim every id: Int {
    every meter in 0..trail.length {
      is_shared_elsewhere(result, id, meter) == is_printed_elsewhere(layout, id, trail, meter)
    }
  }

  layout.spreads.flat_map(
    spread => findings.spans_on(spread, layout.format, trail)
      .map(span => Share { id: spread.id, span })
  )
}

fn covered_elsewhere(shares: [Share], id: Int, length: Size) -> Int {
  claim result == range_list(0, length).count(meter => is_shared_elsewhere(shares, id, meter))

  coverage.measure(length, shares.filter(share => share.id != id).map(share => share.span)).covered
}

fn is_only_to_show(layout: Layout, spread: Spread, point: Point) -> Bool {
  spread.shows(layout.format, point)
    and layout.spreads.all(other => other.id == spread.id or not other.shows(layout.format, point))
}
