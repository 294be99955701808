import ./ground { Point }
import ./samples { laid, straight }

fn ids_in_order(layout: Layout, trail: Trail) -> List<Int> {
  bind(layout, trail).map(opening => opening.spread.id)
}

test "spreads are numbered along the trail, and one that's off it comes last" {
  layout = laid([(100, 15_000, :upright), (8000, 5500, :upright), (3000, 5500, :sideways)])
  expect ids_in_order(layout, straight) == [3, 2, 1]
  expect bind(layout, straight).map(opening => opening.pages()) == ["2–3", "4–5", "6–7"]
}

test "of two spreads that have the start, the one that ends sooner is first" {
  expect ids_in_order(laid([(2000, 5000, :upright), (1000, 5000, :upright)]), straight) == [2, 1]
}

test "spreads in the very same place keep the order they were added in" {
  expect ids_in_order(laid([(2000, 5000, :upright), (2000, 5000, :upright)]), straight) == [1, 2]
}

test "it's the walk that sets the order, and a second visit doesn't change it" {
  loop_back = Trail.through([Point(9000, 0), Point(0, 0), Point(0, 900), Point(9000, 900)])
  expect ids_in_order(laid([(2000, 500, :upright), (8000, 500, :upright)]), loop_back) == [2, 1]
}

test "a frame that clips the trail early is numbered by the stretch that it's there for" {
  // The eastern frame starts at x = 5,900, and has the last 3,000 m of the walk.
  layout = laid([(2000, 500, :upright), (8000, 500, :upright)])
  for (clipped, order) in [(999, [1, 2]), (1000, [2, 1])] {
    walk = Trail.through([Point(5900 + clipped, 0), Point(0, 0), Point(0, 900), Point(8900, 900)])
    expect ids_in_order(layout, walk) == order
  }
}
