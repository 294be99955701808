// What each spread alone prints, which is what the book would lose without it.
import ./coverage { Span, is_in }
import ./findings { Place, Route, prints }
import ./ground { Point }
import ./layout { Layout }
import ./spread { Spread }
import ./trail { Trail }

// The places are in the route's order.
pub data Worth { id: Int, meters: Int, places: List<Place> }

pub fn Worth.is_spare(self) -> Bool { @meters == 0 and @places.is_empty() }

pub fn Worth.in_words(self) -> Text {
  if @is_spare() { return "Spare: nothing is lost without it" }

  var parts = @places.map(place => place.name)
  if @meters > 0 { parts.insert(0, "{@meters.with_commas()} m of trail") }
  "Only here: {parts.join(", ")}"
}

// Some trail that's on one of a spread's pages.
data Share { id: Int, span: Span }

pub fn of_each(layout: Layout, route: Route) -> List<Worth> {
  // This runs at every move of a drag, so the trail is walked only once for each page.
  shares = shares_of(layout, route.trail)
  covered = coverage.measure(route.trail.length, shares.map(share => share.span)).covered
  layout.spreads.map(spread => {
    elsewhere = shares.filter(share => share.id != spread.id).map(share => share.span)
    Worth {
      id: spread.id,
      meters: covered - coverage.measure(route.trail.length, elsewhere).covered,
      places: route.places.filter(place => is_only_to_show(layout, spread, place.point)),
    }
  })
}

fn shares_of(layout: Layout, trail: Trail) -> List<Share> {
  layout.spreads.flat_map(
    spread => findings.spans_on(spread, layout.format, trail)
      .map(span => Share { id: spread.id, span })
  )
}

fn is_only_to_show(layout: Layout, spread: Spread, point: Point) -> Bool {
  spread.shows(layout.format, point)
    and layout.spreads.all(other => other.id == spread.id or not other.shows(layout.format, point))
}
