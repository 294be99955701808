// The list of things to mend, in the editor's words.
import ./book { Opening }
import ./coverage { Span }
import ./findings { Place, Route }
import ./ground { Point }
import ./spread { Format }

// `distance` is how far along the trail the fault begins.
pub data Fault { title: Text, detail: Text, point: Point, distance: Int }

pub fn of_lost_place(place: Place, openings: [Opening], format: Format) -> Fault {
  // No page shows the place, so a frame that has it has it in the binding.
  detail = match openings.first_where(opening => opening.spread.frame(format).has(place.point)) {
    some(opening) => "in the binding of {opening.pages()}"
    none => "on no spread"
  }

  Fault { title: place.name, detail, point: place.point, distance: place.distance }
}

pub fn of_gap(gap: Span, route: Route) -> Fault {
  (first, last) = (nearest_place(route, gap.from), nearest_place(route, gap.to))
  Fault {
    title: "{gap.length().with_commas()} m of trail",
    detail: if first == last { "near {first}" } else { "{first} to {last}" },
    point: route.trail.point_at((gap.from + gap.to) / 2),
    distance: gap.from,
  }
}

fn nearest_place(route: Route, distance: Int) -> Text {
  route.places.min_by(place => (place.distance - distance).abs())?.name
    else panic("a route has places")
}

pub fn hanging_over(openings: [Opening], format: Format) -> List<Opening> {
  claim result == openings.filter(opening => opening.spread.overhang_mm(format) > 0)

  openings.filter(opening => not opening.spread.is_on_sheet(format))
}

pub fn overhang_warning(opening: Opening, format: Format) -> Text {
  "Pages {opening.pages()} hang {opening.spread.overhang_mm(format)} mm off the sheet"
}
