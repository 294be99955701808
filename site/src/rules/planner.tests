import ../land/marram_way { route }
import ./samples { add_saved, laid, straight }
import ./spread { Binding, closest_scale, widest_scale }

fn loses_nothing(layout: Layout) -> Bool {
  trail_coverage(layout, route.trail).missing == 0
    and route.places.all(place => standing(layout, place.point) == :covered)
}

test "a fresh layout loses nothing, at every scale and in every binding" {
  set_time_limit(120s)
  var layout =
    Layout(Format { scale: each(closest_scale..=widest_scale), binding: each(Binding.all) }, 24)
  fill_gaps(edit layout, route)
  expect loses_nothing(layout)
}

test "any layout can be finished, and then needs no more" (
  format: Format,
  spreads: [(u8, u8, Orientation); 12],
) {
  set_time_limit(120s)
  var layout = Layout(format, 24)
  for (x, y, orientation) in spreads {
    add_saved(edit layout, Point(Int(x) * 101, Int(y) * 71), orientation)
  }

  fill_gaps(edit layout, route)
  expect loses_nothing(layout)
  expect targets(layout, route).is_empty()
}

test "ten straight kilometers take four spreads, since three can print at most 9,140 m" {
  var layout = laid([])
  fill_gaps(edit layout, Route { trail: straight, places: [] })
  expect layout.spreads.size == 4
}
