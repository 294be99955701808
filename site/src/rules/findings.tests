import ../land/marram_way { route }
import ./samples { laid, meters_missing, near_trail, straight }
import ./spread { Orientation }

test "a place in one spread's binding is saved by another spread's page" {
  place = Point(3050, 5000)
  expect standing(laid([]), place) == :on_no_spread
  expect standing(laid([(3000, 5000, :upright)]), place) == :in_binding
  expect standing(laid([(3000, 5000, :upright), (3000, 5000, :sideways)]), place) == :in_binding
  expect standing(laid([(3000, 5000, :upright), (4000, 5000, :upright)]), place) == :covered
}

test "trail that crosses the binding is missing there" {
  found = trail_coverage(laid([(3000, 5000, :upright)]), straight)
  expect found.gaps == [Span(0, 900), Span(2880, 3120), Span(5100, 10_000)]
  expect (found.covered, found.missing) == (3960, 6040)
}

test "a second spread fills that gap, and the overlap counts once" {
  found = trail_coverage(laid([(3000, 5000, :upright), (4000, 5000, :upright)]), straight)
  expect found.gaps == [Span(0, 900), Span(6100, 10_000)]
  expect found.covered == 5200
}

test "trail that runs down the binding isn't printed at all" {
  expect trail_coverage(laid([(3000, 5119, :sideways)]), straight).covered == 0
  expect trail_coverage(laid([(3000, 5120, :sideways)]), straight).covered == 2960
}

test "one missing meter still shows" {
  expect in_kilometers(9999, 1) == Totals { covered: 9.99, missing: 0.01, whole: 10.00 }
}

test "the Marram Way's gaps agree with a walk along it" (drawn: List<(u8, i8, i8, Orientation)>) {
  spreads = near_trail(drawn)
  expect trail_coverage(laid(spreads), route.trail).missing == meters_missing(route.trail, spreads)
}
