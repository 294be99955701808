// A slow, plain version of README.md's rules, which walks the Marram Way a meter at a time in
// floats. Of the real rules it uses only the trail's legs, `point_at` for where an arrow is, and
// `page` for the planner's margins.
import ../land/marram_way { route }
import ./continuations { Edge }
import ./coverage { Span }
import ./ground { Area, Point }
import ./spread { Binding, Format, Side, Spread }

pub data Arrow { point: Point, edge: Edge, is_past_fold: Bool, page: Int, is_red: Bool }

// `spreads` are in walking order. Each has a list of `arrows` at its outer edges, and one of
// `strip_arrows` at its binding, with the first page's first.
pub data Atlas {
  spreads: List<Spread>,
  gaps: List<Span>,
  lost: List<Text>,
  arrows: List<List<Arrow>>,
  strip_arrows: List<List<Arrow>>,
}

// Where a spot is, as one spread sees it. Its pages are 0 and 1.
type Whereabouts = beyond(Edge) | in_strip | on_page(Int)

table half_strip_mm(binding: Binding) -> Int {
  :sewn  => 3
  :glued => 6
  :wire  => 10
}

fn whereabouts(spread: Spread, format: Format, x: F64, y: F64) -> Whereabouts {
  (east, south) = (x - F64(spread.center.x), y - F64(spread.center.y))
  (long, short) = (F64(105 * format.scale), F64(74 * format.scale))
  (wide, tall, across) = if spread.orientation == :upright {
    (long, short, east)
  } else {
    (short, long, south)
  }

  if south.abs() > tall {
    return :beyond(if south < 0.0 { :north } else { :south })
  }

  if east.abs() > wide {
    return :beyond(if east < 0.0 { :west } else { :east })
  }

  if across.abs() < F64(half_strip_mm(format.binding) * format.scale) { return :in_strip }
  :on_page(if across < 0.0 { 0 } else { 1 })
}

// Takes a millimeter at a time off every side of the paper, until what's left is on the sheet.
pub fn mm_off_sheet(spread: Spread, format: Format) -> Int {
  (wide, tall) = if spread.orientation == :upright { (105, 74) } else { (74, 105) }
  Point { x, y } = spread.center
  var mm = 0
  while (wide - mm) * format.scale > min(x, 27_000 - x)
      or (tall - mm) * format.scale > min(y, 19_000 - y) {
    mm += 1
  }

  mm
}

// Where each meter of the trail is.
fn walk(spread: Spread, format: Format) -> List<Whereabouts> {
  var seen = List<Whereabouts>()
  for leg in route.trail.legs {
    length = leg.span.to - leg.span.from
    for meter in 0..length {
      x = F64(leg.start.x) + F64(leg.end.x - leg.start.x) * (F64(meter) + 0.5) / F64(length)
      y = F64(leg.start.y) + F64(leg.end.y - leg.start.y) * (F64(meter) + 0.5) / F64(length)
      seen.push(whereabouts(spread, format, x, y))
    }
  }

  seen
}

fn stretches(has: fn(Int) -> Bool) -> List<Span> {
  var found = List<Span>(), from = 0
  for meter in 0..=route.trail.length {
    if meter < route.trail.length and has(meter) { continue }
    if from < meter { found.push(Span { from, to: meter }) }
    from = meter + 1
  }

  found
}

fn numbered_by(seen: [Whereabouts]) -> (Int, Int) {
  visits = stretches(meter => seen[meter] is not :beyond(_))
  longest = visits.map(visit => visit.to - visit.from).max() else return (Int.max_value(), 0)
  first = visits.filter(visit => 3 * (visit.to - visit.from) >= longest)[0]
  (first.from, first.to)
}

// Walks from meter `start` until some pages have the trail. Returns the one that keeps it longest,
// and whether any trail was missing first.
fn page_ahead(walks: [List<Whereabouts>], start: Int, step: Int) -> (Int, Bool)? {
  var meter = start
  while 0 <= meter < route.trail.length {
    var pages = List<(Int, Int)>()
    for i, seen in walks {
      :on_page(side) = seen[meter] else continue
      var kept = 0
      while seen.get(meter + kept * step) == seen[meter] { kept += 1 }

      pages.push((-kept, 2 + 2 * i + side))
    }

    if pages.min() is some((_, page)) { return (page, meter != start) }
    meter += step
  }

  none
}

fn arrows_of(
  index: Int,
  spread: Spread,
  walks: [List<Whereabouts>],
  scale: Int,
  at_strip: Bool = false,
) -> List<Arrow> {
  into_strip = if spread.orientation == :upright {
    [Edge.east, :west]
  } else {
    [Edge.south, :north]
  }

  var arrows = List<Arrow>()
  for meter in 1..route.trail.length {
    (edge, start, step) = match (at_strip, walks[index][meter - 1], walks[index][meter]) {
      (_, :beyond(_), :beyond(_)) => continue
      (false, _, :beyond(edge)) => (edge, meter, 1)
      (false, :beyond(edge), _) => (edge, meter - 1, -1)
      (true, :on_page(side), :in_strip) => (into_strip[side], meter, 1)
      (true, :in_strip, :on_page(side)) => (into_strip[side], meter - 1, -1)
      else => continue
    }

    (page, is_red) = page_ahead(walks, start, step) else continue
    if page / 2 == index + 1 { continue }

    point = route.trail.point_at(meter)
    is_past_fold = if spread.orientation == :upright {
      point.x > spread.center.x
    } else {
      point.y > spread.center.y
    }

    is_repeat = arrows.any(arrow => {
      apart = if edge is :north | :south {
        arrow.point.x - point.x
      } else {
        arrow.point.y - point.y
      }

      apart.abs() <= 20 * scale
        and arrow == Arrow { point: arrow.point, edge, is_past_fold, page, is_red }
    })

    if not is_repeat {
      arrows.push(Arrow { point, edge, is_past_fold, page, is_red })
    }
  }

  arrows
}

// For each spread, how many meters and which places are on its pages and on no other's.
pub fn only_here(laid: [Spread], format: Format) -> List<(Int, List<Text>)> {
  var found = laid.map(_ => (0, List<Text>()))
  walks = laid.map(spread => walk(spread, format))
  for meter in 0..route.trail.length {
    if walks.count(seen => seen[meter] is :on_page(_)) != 1 { continue }
    if walks.find_where(seen => seen[meter] is :on_page(_)) is some(i) { found[i].0 += 1 }
  }

  for place in route.places.sorted_by(it => it.distance) {
    seen = laid.map(spread => whereabouts(spread, format, F64(place.point.x), F64(place.point.y)))
    if seen.count(it => it is :on_page(_)) != 1 { continue }
    if seen.find_where(it => it is :on_page(_)) is some(i) { found[i].1.push(place.name) }
  }

  found
}

pub fn atlas(laid: [Spread], format: Format) -> Atlas {
  in_order = laid
    .map(spread => {
      seen = walk(spread, format)
      (numbered_by(seen), spread, seen)
    })
    .sorted_by(it => it.0)

  (spreads, walks) = (in_order.map(it => it.1), in_order.map(it => it.2))
  lost = route.places.filter(
    place => spreads.all(
      spread => whereabouts(spread, format, F64(place.point.x), F64(place.point.y))
        is not :on_page(_)
    )
  )

  Atlas {
    spreads,
    gaps: stretches(meter => walks.all(seen => seen[meter] is not :on_page(_))),
    lost: lost.map(place => place.name),
    arrows: List.filled_by(spreads.size, i => arrows_of(i, spreads[i], walks, format.scale)),
    strip_arrows: List.filled_by(spreads.size, i => {
      arrows_of(i, spreads[i], walks, format.scale, at_strip: true).sorted_by(it => it.is_past_fold)
    }),
  }
}

fn has_room_around(spreads: [Spread], format: Format, point: Point, meters: Int) -> Bool {
  area = Area.around([point], meters)
  spreads.any(spread => Side.all.any(side => spread.page(format, side).contains(area)))
}

// Whether `added` has all that `kept` loses, with the planner's margins around it. A point along
// the trail may be a meter out, and so may the bends that the margin is taken from.
pub fn keeps_margins(kept: [Spread], added: [Spread], format: Format) -> Bool {
  without = atlas(kept, format)
  for gap in without.gaps {
    for meter in gap.from..gap.to by 10 {
      point = route.trail.point_at(meter)
      if not has_room_around(added, format, point, 2 * format.scale - 2) { return false }
    }
  }

  lost = route.places.filter(place => without.lost.has(place.name))
  lost.all(place => has_room_around(added, format, place.point, 6 * format.scale))
}
