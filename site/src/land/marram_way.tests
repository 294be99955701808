import ../rules/coverage { Span }
import ../rules/ground { sheet }

test "the whole trail is on the sheet" {
  expect route.trail.within(sheet) == [Span(0, route.trail.length)]
}

test "every place is on the trail, and they're listed in walking order" {
  for place in route.places { expect route.trail.point_at(place.distance) == place.point }

  expect route.places == route.places.sorted_by(place => place.distance)
}
