import ./leaf { Medium }
import ./samples { laid }
import ./spread { Spread }

// The frame runs from (2900, 3520) to (7100, 6480), and the strip from x = 4,880 to 5,120. A dot is
// 6 m, so an arrow is 96 m wide, and starts 90 m from the trail.
const printed = Leaf {
  spread: Spread { id: 1, center: Point(5000, 5000), orientation: :upright },
  format: laid([]).format,
  medium: :print,
}

fn crossing(edge: Edge, point: Point, is_on_right: Bool = true) -> SidedArrow {
  side = printed.spread.side_of(point)
  arrow = Arrow { point, edge, side, direction: :onward, page: 4, has_gap: false }
  SidedArrow { arrow, is_on_right }
}

// Where the arrows go for crossings of the top edge, if each would rather be east of the trail.
fn along_top(
  xs: [Int],
  marks: [Area] = [],
  trail: [Point] = [],
  medium: Medium = :print,
) -> List<Int> {
  place_arrows(
    Leaf { ..printed, medium },
    xs.map(x => crossing(:north, Point(x, 3520))),
    marks,
    Trail.through(trail),
  ).map(tip => tip.x)
}

test "where there's room, an arrow is beside the trail, on the side that suits it" {
  (edge, point, right, left) = each(
    (Edge.north, Point(4000, 3520), Point(4090, 3520), Point(3910, 3520)),
    (Edge.east, Point(7100, 5000), Point(7100, 5090), Point(7100, 4910)),
    (Edge.south, Point(4000, 6480), Point(3910, 6480), Point(4090, 6480)),
    (Edge.west, Point(2900, 5000), Point(2900, 4910), Point(2900, 5090)),
  )

  arrows = [crossing(edge, point), crossing(edge, point, is_on_right: false)]
  expect place_arrows(printed, arrows, [], Trail.through([])) == [right, left]
}

test "an arrow changes sides before it slides" { expect along_top([4800]) == [4710] }

test "an arrow slides just clear of the strip, the page number or another arrow" {
  expect along_top([5000, 5001]) == [4832, 5168]
  expect along_top([7090, 2910]) == [6908, 3092]
  expect along_top([5000, 5000]) == [4832, 4736]
}

test "arrows on two edges keep apart at the corner" {
  arrows = [crossing(:east, Point(7100, 6330)), crossing(:south, Point(7090, 6480))]
  expect place_arrows(printed, arrows, [], Trail.through([]))
    == [Point(7100, 6420), Point(6914, 6480)]
}

test "an arrow clears a mark, and a lost place's ring, but not a place that isn't drawn" {
  place = Place { name: "Stile", kind: :junction, point: Point(4890, 3530), distance: 0 }
  expect along_top([5000], under_marks(printed, [place], [])) == [4812]
  expect along_top([5000], under_marks(printed, [place], [place])) == [4770]
  expect along_top([5000], under_marks(printed, [Place { ..place, point: Point(4890, 3510) }], []))
    == [4832]
}

test "on an edge that's too crowded, every arrow is still between the page number and the strip" {
  xs = along_top(List.filled(30, each(2910, 4000, 5000)))
  expect xs.size == 30 and xs.all(x => 3092 <= x <= 4832)
}

// The trail comes in at x = 4,000, and runs along the top edge, 60 m inside it. Its line takes 11 m
// on each side.
fn hugging(west: Int, east: Int) -> List<Point> {
  [Point(4000, 3400), Point(4000, 3580), Point(west, 3580), Point(east, 3580)]
}

test "in print an arrow changes sides, or slides just clear of the trail, but not on the screen" {
  expect along_top([4000], trail: hugging(4000, 4500)) == [3910]
  expect along_top([4000], trail: hugging(3400, 4500)) == [4559]
  expect along_top([4000], trail: hugging(3400, 4500), medium: :screen) == [4144]
}

test "a printed arrow goes as far as it has to, for the only room that's clear of the trail" {
  expect along_top([4000], trail: hugging(2900, 4773)) == [4832]
}

test "with no room that's clear of the trail, an arrow covers it, and not a mark or another arrow" {
  expect along_top([4000], trail: hugging(2900, 4774)) == [4090]
  expect along_top([4000, 4000, 4000], trail: hugging(2900, 4773)) == [4832, 4090, 3910]
  mark = Area.around([Point(4830, 3560)], 30)
  expect along_top([4000], marks: [mark], trail: hugging(2900, 4773)) == [4090]
}
