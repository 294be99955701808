// The spreads as they're bound: in walking order, with their page numbers.
import ./coverage { Span }
import ./layout { Layout }
import ./spread { Format, Side, Spread }
import ./trail { Trail }

// A spread's place in the book. `number` counts from 1.
pub data Opening { number: Int, spread: Spread }

// Page 1 is the title page, so the first spread is pages 2 and 3.
pub fn Opening.page_number(self, side: Side) -> Int {
  match side {
    :first => 2 * @number
    :second => 2 * @number + 1
  }
}

pub fn Opening.pages(self) -> Text { "{@page_number(:first)}–{@page_number(:second)}" }

// Spreads go in the order in which a walker first visits their frames. If she enters two at
// once, the one that she leaves sooner comes first. Those that she never enters come last.
pub fn bind(layout: Layout, trail: Trail) -> List<Opening> {
  claim is_permutation(result.map(opening => opening.spread), layout.spreads)
  claim every i, opening in result { opening.number == i + 1 }
  claim every i in 1..result.size {
    first_visit(result[i - 1].spread, layout.format, trail).from
      <= first_visit(result[i].spread, layout.format, trail).from
  }

  in_order = layout.spreads.sorted_by(spread => {
    visit = first_visit(spread, layout.format, trail)
    (visit.from, visit.to)
  })

  List.filled_by(in_order.size, i => Opening { number: i + 1, spread: in_order[i] })
}

// A frame may clip the trail long before the stretch that it's there for. So a visit doesn't count
// if another is more than three times as long.
fn first_visit(spread: Spread, format: Format, trail: Trail) -> Span {
  visits = trail.within(spread.frame(format))
  visits.first_where(visit => visits.all(other => other.length() <= 3 * visit.length()))
    else Span(trail.length, trail.length)
}
