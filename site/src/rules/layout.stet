// Everything that the editor decides, and each change that she can make to it. Each change's claims
// give the whole layout that it leaves, so none can alter something else unnoticed.
import json { Json }
import ./ground { Point }
import ./spread { Binding, Format, Orientation, Scale, Spread, nearest_center }

pub const max_allowance = 48

// How many pages the book has for maps.
pub type Allowance = Int where 2 <= it <= max_allowance and it % 2 == 0

pub type Layout {
  pub readonly format: Format,
  pub readonly allowance: Allowance,
  pub readonly spreads: List<Spread>,
}
  // No two spreads share an id.
  // allow(slow-guard): A book has a few dozen spreads.
  claim every later in 0..@spreads.size {
    every earlier in 0..later { @spreads[earlier].id < @spreads[later].id }
  }
  // Nothing removes, moves or turns a pinned spread, until it's unpinned.
  claim every method except [set_pinned] { keeps_pins(self, old self) }
  // Only a turn or a new scale can put a frame over the sheet's edge.
  claim every method except [turn, set_scale] { adds_no_overhang(self, old self) }

pub Layout is Json

pub fn Layout.new(format: Format, allowance: Allowance) -> Layout {
  claim result.format == format and result.allowance == allowance and result.spreads.is_empty()

  Layout { format, allowance, spreads: [] }
}

pub fn Layout.page_count(self) -> Int { 2 * @spreads.size }

pub fn Layout.pages_over(self) -> Int { max(@page_count() - @allowance, 0) }

pub fn Layout.find(self, id: Int) -> Spread? { @spreads.first_where(spread => spread.id == id) }

pub fn Layout.has_pins(self) -> Bool { @spreads.any(spread => spread.is_pinned) }

pub fn Layout.spreads_at(self, point: Point) -> List<Spread> {
  @spreads.filter(spread => spread.frame(@format).has(point))
}

pub fn Layout.set_scale(edit self, scale: Scale) {
  // Every spread keeps its center, and `Spread.frame` is centered on that at any scale.
  claim self == Layout { ..old self, format: Format { ..old @format, scale } }

  @format.scale = scale
}

pub fn Layout.set_binding(edit self, binding: Binding) {
  claim self == Layout { ..old self, format: Format { ..old @format, binding } }

  @format.binding = binding
}

pub fn Layout.set_allowance(edit self, allowance: Allowance) {
  claim self == Layout { ..old self, allowance }

  @allowance = allowance
}

pub spec fn differs_only_in_spreads(now: Layout, was: Layout) -> Bool {
  now == Layout { ..was, spreads: now.spreads }
}

pub spec fn keeps_pins(now: Layout, was: Layout) -> Bool {
  every spread in was.spreads {
    if spread.is_pinned { now.spreads.has(spread) }
  }
}

// Any frame that hangs over was there already.
pub spec fn adds_no_overhang(now: Layout, was: Layout) -> Bool {
  every spread in now.spreads {
    spread.is_on_sheet(now.format)
      or any earlier in was.spreads { earlier == Spread { ..spread, is_pinned: earlier.is_pinned } }
  }
}

pub spec fn has_largest_id(layout: Layout) -> Bool { layout.spreads.last()?.id == Int.max_value() }

// The new spread is as near to `near` as it can be with its frame on the sheet. Returns its id,
// which comes after the others if it can, and is otherwise the highest that's free.
pub fn Layout.add(edit self, near: Point, orientation: Orientation) -> ignorable Int {
  // A saved layout may have any ids.
  claim never panics
  claim differs_only_in_spreads(self, old self)
  claim {
    center = nearest_center(near, orientation, @format)
    wanted = old @spreads + [Spread { id: result, center, orientation }]
    if has_largest_id(old self) { is_permutation(@spreads, wanted) } else { @spreads == wanted }
  }

  var id = (@spreads.last()?.id else 0).checked_add(1) else Int.max_value(), at = @spreads.size
  while at > 0 and @spreads[at - 1].id == id {
    invariant id >= Int.max_value() - (@spreads.size - at) or not has_largest_id(self)

    id -= 1
    at -= 1
  }

  @spreads.insert(at, Spread {
    id,
    center: nearest_center(near, orientation, @format),
    orientation,
  })

  id
}

fn Layout.find_unpinned(self, id: Int) -> Size? {
  @spreads.find_where(spread => spread.id == id and not spread.is_pinned)
}

// The frame stops at the edge of the sheet, and one that hung over comes back onto it.
pub fn Layout.move(edit self, id: Int, to: Point) {
  claim differs_only_in_spreads(self, old self)
  claim @spreads.size == old @spreads.size
  claim every i, was in old @spreads {
    is_moved = was.id == id and not was.is_pinned
    center = nearest_center(to, was.orientation, @format)
    @spreads[i] == if is_moved { Spread { ..was, center } } else { was }
  }

  claim every spread in @spreads {
    if spread.id == id and not spread.is_pinned { spread.is_on_sheet(@format) }
  }

  index = @find_unpinned(id) else return
  @spreads[index].center = nearest_center(to, @spreads[index].orientation, @format)
}

pub fn Layout.turn(edit self, id: Int) {
  claim differs_only_in_spreads(self, old self)
  claim @spreads.size == old @spreads.size
  claim every i, was in old @spreads {
    @spreads[i] == Spread { ..was, orientation: @spreads[i].orientation }
      and (@spreads[i].orientation != was.orientation) == (was.id == id and not was.is_pinned)
  }

  index = @find_unpinned(id) else return
  @spreads[index].orientation = match @spreads[index].orientation {
    :upright => :sideways
    :sideways => :upright
  }
}

pub fn Layout.remove(edit self, id: Int) {
  claim differs_only_in_spreads(self, old self)
  claim @spreads == (old @spreads).filter(spread => spread.id != id or spread.is_pinned)

  index = @find_unpinned(id) else return
  _ = @spreads.remove(index)
}

pub fn Layout.clear(edit self) {
  claim differs_only_in_spreads(self, old self)
  claim @spreads == (old @spreads).filter(spread => spread.is_pinned)

  @spreads.retain(spread => spread.is_pinned)
}

pub fn Layout.set_pinned(edit self, id: Int, is_pinned: Bool) {
  claim differs_only_in_spreads(self, old self)
  claim @spreads.size == old @spreads.size
  claim every i, was in old @spreads {
    @spreads[i] == if was.id == id { Spread { ..was, is_pinned } } else { was }
  }

  index = @spreads.find_where(spread => spread.id == id) else return
  @spreads[index].is_pinned = is_pinned
}
