import ./leaf { Medium }
import ./samples { laid, straight }

// The frame runs from (2900, 3520) to (7100, 6480), and the strip from x = 4,880 to 5,120. On the
// screen, the longest name is 922 m wide, and a page number's corner is 231 by 183 m. In print
// that name is 576 m wide.
fn bearing_at(
  x: Int,
  y: Int,
  trail: Trail = straight,
  medium: Medium = :screen,
  width: NameWidth = 96,
) -> Bearing {
  layout = laid([(5000, 5000, :upright)])
  leaf = Leaf { spread: layout.spreads[0], format: layout.format, medium }
  place = Place { name: "Ford", kind: :junction, point: Point(x, y), distance: 0 }
  best_bearing(leaf, Caption { place, usual: :north, width }, :north, trail)
}

test "a name keeps its usual side where there's room" { expect bearing_at(4000, 5000) == :north }

test "a name turns away from the strip, an edge or a page number" {
  expect (bearing_at(4800, 6000), bearing_at(5200, 6000)) == (:west, :east)
  expect (bearing_at(4000, 3520), bearing_at(7100, 6480)) == (:south, :north_west)
  expect (bearing_at(3400, 3900), bearing_at(3400, 4000)) == (:east, :north)
}

test "the name of a place that's right on a page number still stays on the page" {
  expect (bearing_at(2900, 3520), bearing_at(7100, 3520)) == (:south_east, :south_west)
}

test "a name keeps off the trail, even if that leaves it only a corner" {
  southward = Trail.through([Point(4000, 0), Point(4000, 9000)])
  expect bearing_at(4000, 5000, trail: southward, medium: :print) == :east
  expect (bearing_at(4800, 5000), bearing_at(5200, 5000)) == (:north_west, :north_east)
}

// Only the eastern sides are clear, where the strip is 480 m away.
const hemmed_in =
  Trail.through([Point(4200, 4000), Point(4400, 5000), Point(4000, 5000), Point(4400, 5200)])

test "a name stays on the trail only if no clear side has room for it" {
  expect bearing_at(4400, 5000, trail: hemmed_in, medium: :print) == :north
  expect bearing_at(4400, 5000, trail: hemmed_in, medium: :print, width: 60) == :east
}
