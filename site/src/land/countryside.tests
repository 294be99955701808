test "a side path meets the trail at every junction, and a lane at every village" {
  for place in route.places {
    lines = if place.kind == :junction { side_paths() } else { lanes() }
    expect lines.any(line => line.map(curves.rounded).has(place.point))
  }
}
