import ./samples { laid }

// The frame runs from (2900, 3520) to (7100, 6480), and the strip from x = 4,880 to 5,120. On the
// screen, a name is 922 m wide, and a page number's corner is 231 by 183 m.
fn bearing_at(x: Int, y: Int) -> Bearing {
  layout = laid([(5000, 5000, :upright)])
  bearing_on(layout.spreads[0], layout.format, Point(x, y), :north)
}

test "a name keeps its usual side where there's room" { expect bearing_at(4000, 5000) == :north }

test "a name turns away from the strip, an edge or a page number" {
  expect (bearing_at(4800, 5000), bearing_at(5200, 5000)) == (:west, :east)
  expect (bearing_at(4000, 3520), bearing_at(7100, 6480)) == (:south, :north_west)
  expect (bearing_at(3400, 3900), bearing_at(3400, 4000)) == (:east, :north)
}

test "the name of a place that's right on a page number still stays on the page" {
  expect (bearing_at(2900, 3520), bearing_at(7100, 3520)) == (:south_east, :south_west)
}
