// Where the continuation arrows go on a proof, so that each can be read in the bound book.
import ./continuations { Continuation, Edge }
import ./ground { Area, Point }
import ./spread { Format, Spread }

// `is_on_right` is the side of the trail that suits it, as seen by someone who's leaving the frame.
pub data Arrow { note: Continuation, is_on_right: Bool }

// Symbols are measured in dots. A dot takes more paper on the screen, where a proof is shrunk.
pub table Medium | dot_microns: Int {
  screen         | 480
  print          | 300
}

// These are in dots. An arrow's size includes its outline, and a little air.
pub const beside_trail = 15
const arrow_length = 23
const arrow_half_width = 8

// A spread's proof, as it's drawn in one medium.
pub data Leaf { spread: Spread, format: Format, medium: Medium }

fn Leaf.meters(self, dots: Int) -> Int { (dots * @medium.dot_microns * @format.scale).ceil_div(1000) }

fn Leaf.under_arrow(self, tip: Point, edge: Edge) -> Area {
  (length, half) = (@meters(arrow_length), @meters(arrow_half_width))
  Point { x, y } = tip
  match edge {
    :north => Area { left: x - half, right: x + half, top: y, bottom: y + length }
    :south => Area { left: x - half, right: x + half, top: y - length, bottom: y }
    :west => Area { left: x, right: x + length, top: y - half, bottom: y + half }
    :east => Area { left: x - length, right: x, top: y - half, bottom: y + half }
  }
}

// Returns the tip of each arrow.
pub fn Leaf.place(self, arrows: [Arrow]) -> List<Point> {
  claim result.size == arrows.size

  // No arrow is in the binding strip or off its page.
  claim every i, arrow in arrows {
    @spread.page(@format, arrow.note.side).contains(@under_arrow(result[i], arrow.note.edge))
  }

  arrows.map(arrow => @nearest_room(arrow) else panic("a page is wider than an arrow"))
}

// An arrow starts beside the trail, on either side, and slides until there's room for it.
fn Leaf.nearest_room(self, arrow: Arrow) -> Point? {
  (edge, page) = (arrow.note.edge, @spread.page(@format, arrow.note.side))
  (best, other) = @starts(arrow)
  for slide in 0..=page.width() + page.height() {
    for position in [best - slide, best + slide, other - slide, other + slide] {
      tip = point_on(page, edge, position)
      if page.contains(@under_arrow(tip, edge)) { return tip }
    }
  }

  none
}

// The positions on each side of the trail, with the one that suits the arrow first.
fn Leaf.starts(self, arrow: Arrow) -> (Int, Int) {
  crossing = arrow.note.edge.position_of(arrow.note.point)
  (before, after) = (crossing - @meters(beside_trail), crossing + @meters(beside_trail))
  is_right_after = arrow.note.edge is :north | :east
  if arrow.is_on_right == is_right_after { (after, before) } else { (before, after) }
}

fn point_on(area: Area, edge: Edge, position: Int) -> Point {
  match edge {
    :north => Point(position, area.top)
    :south => Point(position, area.bottom)
    :west => Point(area.left, position)
    :east => Point(area.right, position)
  }
}
