// How much of a trail is printed, given the parts of it that each page has.

// The meters of a trail from number `from` up to, but not including, number `to`.
pub data Span { from: Int, to: Int }

pub fn Span.new(from: Int, to: Int) -> Span { Span { from, to } }

pub fn Span.length(self) -> Int { @to - @from }

pub fn Span.has(self, meter: Int) -> Bool { @from <= meter < @to }

pub fn Span.shared_with(self, other: Span) -> Span {
  Span(max(@from, other.from), min(@to, other.to))
}

pub spec fn is_in(spans: [Span], meter: Int) -> Bool {
  any span in spans { span.from <= meter < span.to }
}

// The spans are pieces of a trail of this length, in walking order. None is empty, and no two
// touch, so one stretch is never listed as two.
pub spec fn are_stretches(spans: [Span], length: Int) -> Bool {
  every later, span in spans {
    0 <= span.from < span.to <= length
      and every earlier in 0..later { spans[earlier].to < span.from }
  }
}

pub data Coverage { covered: Int, missing: Int, gaps: List<Span> }

// The spans in `printed` may overlap, and may come in any order.
pub fn measure(length: Size, printed: [Span]) -> Coverage {
  claim result.covered + result.missing == length

  // A meter counts once, however many pages have it.
  claim result.covered == range_list(0, length).count(meter => is_in(printed, meter))
  claim result.missing == result.gaps.sum(gap => gap.to - gap.from)
  claim every meter in 0..length { is_in(result.gaps, meter) != is_in(printed, meter) }
  claim are_stretches(result.gaps, length)

  var covered = 0, missing = 0, gaps = List<Span>(), at = 0
  while at < length {
    invariant covered == range_list(0, at).count(meter => is_in(printed, meter))
    invariant are_stretches(gaps, at)

    // A gap runs until a printed meter, so the next one can't touch it.
    invariant if gaps.last() is some(gap) and gap.to == at and at < length { is_in(printed, at) }

    if printed.first_where(span => span.has(at)) is some(span) {
      end = min(span.to, length)
      covered += end - at
      at = end
    } else {
      end = next_start(printed, at, length)
      missing += end - at
      gaps.push(Span(at, end))
      at = end
    }
  }

  Coverage { covered, missing, gaps }
}

// Where the first span that begins after meter `at` does so, or `limit` if that's sooner.
fn next_start(spans: [Span], at: Int, limit: Int) -> Int {
  require at < limit
  claim at < result <= limit
  claim result == limit or is_in(spans, result)
  claim every span in spans { not (at < span.from < min(span.to, result)) }

  var start = limit
  for span in spans {
    if at < span.from < min(span.to, start) { start = span.from }
  }

  start
}
