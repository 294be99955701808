import ../land/marram_way { route }
import ./findings { standing, trail_coverage }
import ./layout { Layout }
import ./model
import ./samples { add_saved, laid, straight }
import ./spread { Orientation }

// Each spread's arrows, in words.
fn arrows_in_words(layout: Layout, trail: Trail, border: Border = :outer) -> List<Text> {
  openings = book.bind(layout, trail)
  all_runs = runs(openings, layout.format, trail)
  openings.map(
    opening => along(border, opening, all_runs, layout.format, trail).map(describe).join(", ")
  )
}

fn describe(arrow: Arrow) -> Text {
  gap = if arrow.has_gap { " over a gap" } else { "" }
  "{arrow.edge.name} {arrow.direction.name} to {arrow.page}{gap}"
}

test "each edge names the one page that carries on" {
  // The frames are 0 to 4,100, 1,000 to 5,200 and 5,200 to 9,400.
  layout = laid([(2000, 5000, :upright), (3100, 5000, :upright), (7300, 5000, :upright)])
  expect arrows_in_words(layout, straight)
    == ["east onward to 5", "west back to 2, east onward to 6", "west back to 5"]
}

test "an edge in the next spread's binding, or short of its frame, has a gap" {
  layout = laid([(2000, 5000, :upright), (4100, 5000, :upright), (8301, 5000, :upright)])
  expect arrows_in_words(layout, straight) == [
    "east onward to 5 over a gap",
    "west back to 2 over a gap, east onward to 6 over a gap",
    "west back to 5 over a gap",
  ]
}

test "of two pages that carry on, the one that goes further is named" {
  layout = laid([(2000, 5000, :upright), (3000, 5000, :upright), (5000, 4000, :sideways)])
  expect arrows_in_words(layout, straight)[0] == "east onward to 7"
}

test "the northern page of a sideways spread is its first" {
  northward = Trail.through([Point(5000, 8000), Point(5000, 1000)])
  layout = laid([(5000, 6000, :sideways), (5000, 2000, :sideways)])
  expect arrows_in_words(layout, northward) == ["north onward to 5", "south back to 2"]
}

test "a trail that weaves over an edge gets each arrow once, and none to its own spread" {
  weave = Trail.through([3000, 5000, 3000, 5000].map(x => Point(x, 5000)))
  expect arrows_in_words(laid([(2000, 5000, :upright)]), weave) == [""]
  expect arrows_in_words(laid([(2000, 5000, :upright), (6000, 5000, :upright)]), weave)[0]
    == "east onward to 4"
}

// The arrows at the first spread's binding, for each of its pages.
fn at_binding(spreads: [(Int, Int, Orientation)], trail: Trail = straight) -> List<Text> {
  Side.all.map(side => arrows_in_words(laid(spreads), trail, border: :binding(side))[0])
}

test "an arrow at the binding names the page that has the trail in the strip" {
  // The first strip is from 1,880 to 2,120. The second frame starts at 1,000, 2,000 or 2,200.
  expect at_binding([(2000, 5000, :upright), (3100, 5000, :upright)])
    == ["east onward to 4", "west back to 4"]
  expect at_binding([(2000, 5000, :upright), (4100, 5000, :upright)])
    == ["east onward to 4 over a gap", "west back to 4"]
  expect at_binding([(2000, 5000, :upright), (4300, 5000, :upright)]) == ["", ""]
}

test "there's no arrow at the binding if the trail ends there, or comes back to its own page" {
  xs: List<Int> = each([0, 1950], [0, 1950, 0])
  trail = Trail.through(xs.map(x => Point(x, 5000)))
  expect at_binding([(2000, 5000, :upright), (4100, 5000, :upright)], trail: trail) == ["", ""]
}

test "trail that leaves the frame by the strip has an arrow at the binding, and one at the edge" {
  trail = Trail.through([Point(0, 5000), Point(2000, 5000), Point(2000, 9000)])
  spreads = [(2000, 5000, Orientation.upright), (3000, 8000, Orientation.upright)]
  expect at_binding(spreads, trail: trail) == ["east onward to 4 over a gap", ""]
  expect arrows_in_words(laid(spreads), trail)[0] == "south onward to 4 over a gap"
}

// The x of each arrow on a spread whose southern edge the trail crosses, to and fro, at each of
// `xs`. Its fold is at x = 5,000, and 20 mm is 400 m.
fn arrows_along_edge(xs: [Int], neighbors: [(Int, Int, Orientation)]) -> List<Int> {
  var points = List<Point>()
  for i, x in xs {
    (from, to) = if i % 2 == 0 { (6400, 6600) } else { (6600, 6400) }
    points.extend([Point(x, from), Point(x, to)])
  }

  (trail, layout) = (Trail.through(points), laid([(5000, 5000, Orientation.upright)] + neighbors))
  openings = book.bind(layout, trail)
  crossed = openings.first_where(opening => opening.spread.id == 1) else panic("not bound")
  along(:outer, crossed, runs(openings, layout.format, trail), layout.format, trail)
    .map(arrow => arrow.point.x)
}

// Its northern page has all of that edge from x = 3,520 to 6,480.
const below = (5000, 8000, Orientation.sideways)

test "an arrow serves the crossings within 20 mm of it, and no further" {
  expect arrows_along_edge([4000, 4400, 3600], [below]) == [4000]
  expect arrows_along_edge([4000, 4401, 3599], [below]) == [4000, 4401, 3599]
}

test "a crossing that got no arrow doesn't stand in for the next" {
  expect arrows_along_edge([4000, 4300, 4600], [below]) == [4000, 4600]
}

test "each page has its own arrows, and the fold itself belongs to the first" {
  expect arrows_along_edge([4950, 5000, 5001, 5050], [below]) == [4950, 5001]
  sideways = laid([below]).spreads[0]
  expect [8000, 8001].map(y => sideways.side_of(Point(6480, y))) == [:first, :second]
}

test "crossings that name different pages don't share an arrow" {
  expect arrows_along_edge([4300, 4700], [(4500, 7900, :upright)]) == [4300, 4700]
}

test "a red arrow doesn't serve a blue crossing" {
  // The first crossing is in the neighbor's binding, and both name its eastern page.
  expect arrows_along_edge([4500, 4700], [(4500, 7900, :upright)]) == [4500, 4700]
}

test "crossings on either side of a corner don't share an arrow" {
  corner =
    Trail.through([Point(7000, 5000), Point(7000, 6600), Point(7300, 6400), Point(7050, 6400)])
  expect arrows_in_words(laid([(5000, 5000, :upright), (8000, 7000, :upright)]), corner)[0]
    == "south onward to 4, east back to 4"
}

test "a crossing within a meter of a corner is on the edge that the trail goes through" {
  // The frames' top or bottom edges are less than a meter from this trail, which never crosses
  // them.
  eastward = Trail.through([Point(0, 5000), Point(10_000, 5001)])
  y = each(6480, 3521)
  expect arrows_in_words(laid([(2000, y, :upright), (6200, y, :upright)]), eastward)
    == ["east onward to 4", "west back to 3"]
}

// Mistakes hide at the lines on a spread, so the trail passes within two meters of where two meet.
type Across = first_edge | first_lip | fold | second_lip | second_edge
type Nudge = Int where -2 <= it <= 2

data Placing {
  along_trail: u8,
  across: Across,
  is_at_top: Bool,
  nudge: (Nudge, Nudge),
  orientation: Orientation,
}

type Placings = List<Placing> where it.size <= 6

fn placed(format: Format, start: u8, placings: [Placing]) -> Layout {
  var layout = Layout(format, 24)
  for placing in placings {
    lost = format.binding.lost_mm
    across = [-105, -lost, 0, lost, 105][Int(placing.across)] * format.scale + placing.nudge.0
    along = (if placing.is_at_top { -74 } else { 74 }) * format.scale + placing.nudge.1
    (east, south) = if placing.orientation == :upright { (across, along) } else { (along, across) }
    point = route.trail.point_at(173 * Int(start) + 40 * Int(placing.along_trail))
    add_saved(edit layout, point.shifted(-east, -south), placing.orientation)
  }

  layout
}

test "the order, the losses and the arrows agree with a walk" (
  format: Format,
  start: u8,
  placings: Placings,
) {
  set_time_limit(120s)
  layout = placed(format, start, placings)
  (walked, openings) = (model.atlas(layout.spreads, format), book.bind(layout, route.trail))
  expect openings.map(opening => opening.spread) == walked.spreads
  expect trail_coverage(layout, route.trail).gaps == walked.gaps
  for place in route.places {
    expect (standing(layout, place.point) != :covered) == walked.lost.has(place.name)
  }

  all_runs = runs(openings, format, route.trail)
  for i, opening in openings {
    found = [Border.outer, :binding(:first), :binding(:second)].map(border => {
      along(border, opening, all_runs, format, route.trail).map(arrow => model.Arrow {
        point: arrow.point,
        edge: arrow.edge,
        is_past_fold: arrow.side == :second,
        page: arrow.page,
        is_red: arrow.has_gap,
      })
    })

    expect found[0] == walked.arrows[i]
    expect found[1] + found[2] == walked.strip_arrows[i]
  }
}
