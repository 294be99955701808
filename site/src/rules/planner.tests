import ../land/marram_way { route }
import ./model
import ./readiness
import ./samples { fresh_book, inland, laid, saved, scattered }
import ./spread { Binding, closest_scale, widest_scale }

fn are_on_sheet(spreads: [Spread], format: Format) -> Bool {
  spreads.all(spread => model.mm_off_sheet(spread, format) == 0)
}

test "a fresh layout is on the sheet and loses nothing, at every scale and in every binding" {
  set_time_limit(120s)
  layout =
    fresh_book(Format { scale: each(closest_scale..=widest_scale), binding: each(Binding.all) })
  expect readiness.of(layout, route).loses_nothing() and are_on_sheet(layout.spreads, layout.format)
  expect model.keeps_margins([], layout.spreads, layout.format)
}

test "any layout can be finished, and then needs no more" (
  format: Format,
  spreads: [(u8, u8, Orientation); 12],
) {
  set_time_limit(120s)
  var layout = saved(format, 24, scattered(spreads))
  _ = add_one(edit layout, route)
  fill_gaps(edit layout, route)
  expect readiness.of(layout, route).loses_nothing() and are_on_sheet(layout.spreads[12..], format)
  expect targets(layout, route).is_empty()
}

// The searches panic if not. A gap may start anywhere, and the widest strip leaves the least room.
test "any piece of trail, and any place, fits on a page of a spread that's on the sheet" {
  set_time_limit(120s)
  format = Format { scale: each(closest_scale..=widest_scale), binding: :wire }
  var wanted = route.places.map(place => target_at(place, format.scale))
  for from in [0, 50, 100] {
    wanted.extend(targets_along(Span(from, route.trail.length), route.trail, format.scale))
  }

  for target in wanted {
    expect spreads_over(target.area.center(), format).any(it => fits(target, pages_of(it, format)))
  }
}

test "ten straight kilometers take four spreads, since three can print at most 9,140 m" {
  var layout = laid([])
  fill_gaps(edit layout, Route { trail: inland, places: [] })
  expect layout.spreads.size == 4
}
