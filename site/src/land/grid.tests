test "the contour of the distance from a spot is one closed circle" {
  center = vec2(5020.0, 6030.0)
  [circle] = Grid.distances([center], 1500.0).contours(1000.0) else panic("expected one line")
  expect circle.first() == circle.last()
  expect circle.all(spot => (spot - center).length().is_near(1000.0, 2.0))
}

test "a contour that crosses the sheet is traced in one piece" {
  sign = each(1.0, -1.0)
  expect Grid.of(spot => spot.x * sign).contours(550.0 * sign).map(line => line.size) == [rows]
}

test "only what's inside an outline stays positive" {
  var grid = Grid.of(_ => 1.0)
  grid.negate_outside([[(10, 10), (50, 10), (10, 50), (10, 10)].map(curves.spot_of)])
  expect [(20, 20), (5, 20), (45, 45)].map(at => grid.at(curves.spot_of(at))) == [1.0, -1.0, -1.0]
}
