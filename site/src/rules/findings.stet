// What a layout prints of a route, and what it loses.
import ./coverage { Coverage, Span, are_stretches, is_in }
import ./ground { Point }
import ./layout { Layout }
import ./spread { Format, Spread, is_swallowed }
import ./trail { Trail, is_inside }

pub type PlaceKind = village | junction

// `distance` is how far along the trail the place is.
pub data Place { key name: Text, kind: PlaceKind, point: Point, distance: Int }

pub data Route { trail: Trail, places: List<Place> }

pub type Standing = covered | in_binding | on_no_spread

pub fn standing(layout: Layout, point: Point) -> Standing {
  spec format = layout.format
  claim (result == :covered) == any spread in layout.spreads {
    spread.frame(format).has(point) and not is_swallowed(spread, format, point)
  }

  claim (result == :on_no_spread)
    == every spread in layout.spreads { not spread.frame(format).has(point) }

  if layout.spreads.any(spread => spread.shows(layout.format, point)) { return :covered }
  if layout.spreads.any(spread => spread.frame(layout.format).has(point)) { return :in_binding }
  :on_no_spread
}

pub spec fn prints(spread: Spread, format: Format, trail: Trail, meter: Int) -> Bool {
  is_inside(trail, meter, spread.page(format, :first))
    or is_inside(trail, meter, spread.page(format, :second))
}

pub spec fn is_printed(layout: Layout, trail: Trail, meter: Int) -> Bool {
  any spread in layout.spreads { prints(spread, layout.format, trail, meter) }
}

pub fn trail_coverage(layout: Layout, trail: Trail) -> Coverage {
  claim result.covered + result.missing == trail.length
  claim result.covered
    == range_list(0, trail.length).count(meter => is_printed(layout, trail, meter))
  claim result.missing == result.gaps.sum(gap => gap.to - gap.from)
  claim are_stretches(result.gaps, trail.length)

  // A walker never runs off the map at a spot that the editor wasn't shown, and no alarm is false.
  claim every meter in 0..trail.length {
    is_in(result.gaps, meter) != is_printed(layout, trail, meter)
  }

  printed = printed_spans(layout, trail)
  coverage.measure(trail.length, printed)
}

fn printed_spans(layout: Layout, trail: Trail) -> List<Span> {
  claim every meter in 0..trail.length { is_in(result, meter) == is_printed(layout, trail, meter) }

  var printed = List<Span>()
  for done, spread in layout.spreads {
    invariant every meter in 0..trail.length {
      is_in(printed, meter)
        == any earlier in layout.spreads[..done] { prints(earlier, layout.format, trail, meter) }
    }

    printed.extend(spans_on(spread, layout.format, trail))
  }

  printed
}

pub fn spans_on(spread: Spread, format: Format, trail: Trail) -> List<Span> {
  claim every meter in 0..trail.length {
    is_in(result, meter) == prints(spread, format, trail, meter)
  }

  trail.within(spread.page(format, :first)) + trail.within(spread.page(format, :second))
}

pub type Kilometers = Decimal(2)

pub data Totals { covered: Kilometers, missing: Kilometers, whole: Kilometers }

// Rounds distances for showing, in such a way that they still add up and no gap rounds to nothing.
pub fn in_kilometers(covered: Size, missing: Size) -> Totals {
  claim result.covered + result.missing == result.whole
  claim (result.missing.units == 0) == (missing == 0)
  claim -10 < result.covered.units * 10 - covered < 10
  claim 0 <= result.missing.units * 10 - missing < 10
  claim 0 <= result.whole.units * 10 - (covered + missing) < 10

  whole = Kilometers.units((Int(covered) + missing).ceil_div(10))
  lost = Kilometers.units(missing.ceil_div(10))
  Totals { covered: whole - lost, missing: lost, whole }
}
