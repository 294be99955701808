// Which side of its mark a place's name goes on a proof, so that it can be read in the bound book,
// and so can the trail.
import ./findings { Place }
import ./ground { Area, Point }
import ./leaf { Leaf }
import ./trail { Trail, passes_through }

// These are in dots. A name's room has a little extra at each end, for an italic to lean out.
pub type NameWidth = Int where 2 * lean < it <= 96
const lean = 3
const name_height = 18
const above_baseline = 13

pub type Anchor = start | middle | end

// `x` and `y` are where the name's baseline is anchored, in dots from the mark. The earlier ones
// look better.
pub table Bearing | x: Int | y: Int | anchor: Anchor {
  east            | 15     | 4      | :start
  west            | -13    | 0      | :end
  north           | 0      | -14    | :middle
  south           | 0      | 22     | :middle
  north_east      | 3      | -14    | :start
  north_west      | -3     | -14    | :end
  south_east      | 3      | 22     | :start
  south_west      | -3     | 22     | :end
}

// How a place's name is lettered. `usual` is the side that it has on the map.
pub data Caption { place: Place, usual: Bearing, width: NameWidth }

pub fn under_name(leaf: Leaf, caption: Caption, bearing: Bearing) -> Area {
  (point, width) = (caption.place.point, caption.width)
  top = bearing.y - above_baseline
  left = match bearing.anchor {
    :start => bearing.x - lean
    :middle => bearing.x - width / 2
    :end => bearing.x + lean - width
  }

  Area {
    left: point.x + leaf.meters(left),
    right: point.x + leaf.meters(left + width),
    top: point.y + leaf.meters(top),
    bottom: point.y + leaf.meters(top + name_height),
  }
}

// The trail's middle keeps out of here, which leaves a dot of air between its line and the letters.
// That takes all of the room's height, and all but a dot at each end.
fn near_name(leaf: Leaf, caption: Caption, bearing: Bearing) -> Area {
  room = under_name(leaf, caption, bearing)
  Area { ..room, left: room.left + leaf.meters(1), right: room.right - leaf.meters(1) }
}

// A name keeps its usual side in print if it can, and its printed side on the screen. It takes more
// paper there, so it can't always.
pub fn bearing_on(leaf: Leaf, caption: Caption, trail: Trail) -> Bearing {
  preferred = match leaf.medium {
    :print => caption.usual
    :screen => bearing_on(Leaf { ..leaf, medium: :print }, caption, trail)
  }

  best_bearing(leaf, caption, preferred, trail)
}

fn best_bearing(leaf: Leaf, caption: Caption, preferred: Bearing, trail: Trail) -> Bearing {
  require leaf.spread.frame(leaf.format).has(caption.place.point)

  // If a page shows the place, none of its name is in the binding or off that page.
  claim if leaf.spread.shows(leaf.format, caption.place.point) {
    name = under_name(leaf, caption, result)
    leaf.spread.page(leaf.format, leaf.spread.side_of(caption.place.point)).contains(name)
      and not name.overlaps(leaf.spread.strip(leaf.format))
  }

  // It's clear of the page numbers if it can be, and then of the trail if it can be.
  claim every bearing: Bearing {
    if is_readable(leaf, caption, bearing) { is_readable(leaf, caption, result) }
  }

  claim every bearing: Bearing {
    if is_readable(leaf, caption, bearing) and not is_on_trail(leaf, caption, bearing, trail) {
      not is_on_trail(leaf, caption, result, trail)
    }
  }

  // It leaves a side that has room only to get off the trail.
  claim if is_readable(leaf, caption, preferred) and result != preferred {
    is_on_trail(leaf, caption, preferred, trail) and not is_on_trail(leaf, caption, result, trail)
  }

  // Whatever is on a page is out of the strip.
  prove every name: Area {
    if leaf.spread.page(leaf.format, leaf.spread.side_of(caption.place.point)).contains(name) {
      not name.overlaps(leaf.spread.strip(leaf.format))
    }
  }

  if is_clear(leaf, caption, preferred, trail) { return preferred }
  if Bearing.all.first_where(it => is_clear(leaf, caption, it, trail)) is some(clear) {
    return clear
  }

  if has_room(leaf, caption, preferred) { return preferred }
  Bearing.all.first_where(bearing => has_room(leaf, caption, bearing))
    else toward_middle(leaf, caption)
}

spec fn is_readable(leaf: Leaf, caption: Caption, bearing: Bearing) -> Bool {
  name = under_name(leaf, caption, bearing)
  leaf.spread.shows(leaf.format, caption.place.point)
    and leaf.spread.page(leaf.format, leaf.spread.side_of(caption.place.point)).contains(name)
    and not name.overlaps(leaf.under_folio(:first))
    and not name.overlaps(leaf.under_folio(:second))
}

spec fn is_on_trail(leaf: Leaf, caption: Caption, bearing: Bearing, trail: Trail) -> Bool {
  opaque
  any leg in trail.legs { passes_through(leg, near_name(leaf, caption, bearing)) }
}

// A place that's in the strip has no page, and its name just stays in the frame.
fn room_for(leaf: Leaf, point: Point) -> Area {
  if leaf.spread.shows(leaf.format, point) {
    leaf.spread.page(leaf.format, leaf.spread.side_of(point))
  } else {
    leaf.spread.frame(leaf.format)
  }
}

// The name is on its page, and off the page numbers.
fn has_room(leaf: Leaf, caption: Caption, bearing: Bearing) -> Bool {
  claim is_readable(leaf, caption, bearing)
    == (result and leaf.spread.shows(leaf.format, caption.place.point))

  name = under_name(leaf, caption, bearing)
  room_for(leaf, caption.place.point).contains(name)
    and not (name.overlaps(leaf.under_folio(:first)) or name.overlaps(leaf.under_folio(:second)))
}

// It has room, and the trail isn't in its way either.
fn is_clear(leaf: Leaf, caption: Caption, bearing: Bearing, trail: Trail) -> Bool {
  claim result
    == (has_room(leaf, caption, bearing) and not is_on_trail(leaf, caption, bearing, trail))

  near = near_name(leaf, caption, bearing)
  has_room(leaf, caption, bearing) and not trail.legs.any(leg => leg.enters(near))
}

// A name is under half as wide as a page, so there's always room for it this way.
fn toward_middle(leaf: Leaf, caption: Caption) -> Bearing {
  spec page = leaf.spread.page(leaf.format, leaf.spread.side_of(caption.place.point))
  claim if leaf.spread.shows(leaf.format, caption.place.point) {
    page.contains(under_name(leaf, caption, result))
  }

  middle = room_for(leaf, caption.place.point).center()
  match (caption.place.point.x < middle.x, caption.place.point.y < middle.y) {
    (true, true) => :south_east
    (true, false) => :north_east
    (false, true) => :south_west
    (false, false) => :north_west
  }
}
