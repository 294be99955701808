// This goes 1,000 m east, 500 m south, and 1,000 m back west.
const hairpin = Trail.through([Point(0, 0), Point(1000, 0), Point(1000, 500), Point(0, 500)])

test "a trail that leaves an area and comes back has two visits" {
  area = Area { left: 100, top: 0, right: 400, bottom: 500 }
  expect hairpin.within(area) == [Span(100, 400), Span(2100, 2400)]
}

test "a visit goes on round bends" {
  expect hairpin.within(Area { left: 900, top: -5, right: 1005, bottom: 505 }) == [Span(900, 1600)]
}

test "a slanting leg is cut where it crosses the edges" {
  slope = Trail.through([Point(300, 400), Point(300, 400), Point(0, 0)])
  expect slope.length == 500
  expect slope.within(Area { left: 30, top: 0, right: 300, bottom: 200 }) == [Span(250, 450)]
  expect slope.within(Area { left: 200, top: 0, right: 300, bottom: 200 }) == []
}

test "a span's points follow the trail" {
  expect hairpin.points_along(Span(900, 1200)) == [Point(900, 0), Point(1000, 0), Point(1000, 200)]
  expect hairpin.points_along(Span(1500, 2500)) == [Point(1000, 500), Point(0, 500)]
}

test "areas that meet lose nothing between them" (points: List<(u8, u8)>, seam: u8) {
  trail = Trail.through(points.map(((x, y)) => Point(x, y)))
  west = trail.within(Area { left: 0, top: 0, right: seam, bottom: 255 })
  east = trail.within(Area { left: seam, top: 0, right: 255, bottom: 255 })
  expect coverage.measure(trail.length, west + east).missing == 0
}

test "a leg's length is rounded to the nearest meter" (start: (i16, i16), end: (i16, i16)) {
  length = Trail.through([Point(start.0, start.1), Point(end.0, end.1)]).length
  squared = (Int(end.0) - start.0).pow(2) + (Int(end.1) - start.1).pow(2)
  expect max(2 * length - 1, 0).pow(2) <= 4 * squared < (2 * length + 1).pow(2)
}
