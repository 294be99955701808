// The spreads as they're bound: in walking order, with their page numbers.
import ./coverage { Span }
import ./layout { Layout }
import ./spread { Format, Side, Spread }
import ./trail { Trail, is_inside }

// A spread's place in the book. `number` counts from 1.
pub data Opening { number: Int, spread: Spread }

// Page 1 is the title page, so the first spread is pages 2 and 3.
pub fn Opening.page_number(self, side: Side) -> Int {
  match side {
    :first => 2 * @number
    :second => 2 * @number + 1
  }
}

pub fn Opening.pages(self) -> Text { "{@page_number(:first)}–{@page_number(:second)}" }

// Spreads go in the order in which a walker first visits their frames. If she enters two at
// once, the one that she leaves sooner comes first. Those that she never enters come last.
pub fn bind(layout: Layout, trail: Trail) -> List<Opening> {
  claim is_permutation(result.map(opening => opening.spread), layout.spreads)
  claim every i, opening in result { opening.number == i + 1 }
  claim every i, opening in result {
    opening.page_number(:first) == 2 + 2 * i and opening.page_number(:second) == 3 + 2 * i
  }

  claim every i in 1..result.size {
    earlier = first_visit(result[i - 1].spread, layout.format, trail)
    later = first_visit(result[i].spread, layout.format, trail)
    earlier.from < later.from or (earlier.from == later.from and earlier.to <= later.to)
  }

  // A walker never has to leaf past a spread whose frame has none of the trail. Trail that's only
  // in its binding strip still counts.
  claim every i in 1..result.size {
    if is_entered(result[i].spread, layout.format, trail) {
      is_entered(result[i - 1].spread, layout.format, trail)
    }
  }

  in_order = layout.spreads.sorted_by(spread => {
    visit = first_visit(spread, layout.format, trail)
    (visit.from, visit.to)
  })

  List.filled_by(in_order.size, i => Opening { number: i + 1, spread: in_order[i] })
}

spec fn is_entered(spread: Spread, format: Format, trail: Trail) -> Bool {
  any meter in 0..trail.length { is_inside(trail, meter, spread.frame(format)) }
}

spec fn is_only_a_clip(visit: Span, visits: [Span]) -> Bool {
  any other in visits { other.to - other.from > 3 * (visit.to - visit.from) }
}

// A frame may clip the trail long before the stretch that it's there for. So a visit doesn't count
// if another is more than three times as long.
fn first_visit(spread: Spread, format: Format, trail: Trail) -> Span {
  spec all_visits = trail.within(spread.frame(format))
  claim (result.from < trail.length) == is_entered(spread, format, trail)
  claim if not all_visits.is_empty() {
    all_visits.has(result) and not is_only_a_clip(result, all_visits)
  }

  claim every visit in all_visits {
    result.from <= visit.from or is_only_a_clip(visit, all_visits)
  }

  visits = trail.within(spread.frame(format))

  // The longest visit always counts.
  prove if visits.max_by(visit => visit.to - visit.from) is some(longest) {
    visits.has(longest) and not is_only_a_clip(longest, visits)
  }

  visits.first_where(visit => visits.all(other => other.length() <= 3 * visit.length()))
    else Span(trail.length, trail.length)
}
