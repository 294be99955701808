// Which side of its mark a place's name goes on a proof, so that it can be read in the bound book.
import ./arrows { Leaf, Medium }
import ./ground { Area, Point }
import ./spread { Format, Spread }

// The room for the longest name, in dots, with a little at each end for an italic to lean out.
const name_width = 96
const name_height = 18

// `left` and `top` are where that room starts, in dots from the mark. The earlier ones look better.
pub table Bearing | left: Int | top: Int {
  east            | 12        | -9
  west            | -106      | -13
  north           | -48       | -27
  south           | -48       | 9
  north_east      | 0         | -27
  north_west      | -96       | -27
  south_east      | 0         | 9
  south_west      | -96       | 9
}

pub fn under_name(leaf: Leaf, point: Point, bearing: Bearing) -> Area {
  Area {
    left: point.x + leaf.meters(bearing.left),
    right: point.x + leaf.meters(bearing.left + name_width),
    top: point.y + leaf.meters(bearing.top),
    bottom: point.y + leaf.meters(bearing.top + name_height),
  }
}

// A name has the same bearing on the screen and in print.
pub fn bearing_on(spread: Spread, format: Format, point: Point, usual: Bearing) -> Bearing {
  require spread.frame(format).has(point)

  // If a page shows the place, none of its name is in the binding or off that page.
  claim every medium: Medium {
    name = under_name(Leaf { spread, format, medium }, point, result)
    if spread.shows(format, point) {
      spread.page(format, spread.side_of(point)).contains(name)
        and not name.overlaps(spread.strip(format))
    }
  }

  // It's clear of the page numbers if it can be, and it changes sides only if it has to.
  claim every bearing: Bearing {
    if is_readable(spread, format, point, bearing) { is_readable(spread, format, point, result) }
  }

  claim if is_readable(spread, format, point, usual) { result == usual }

  if is_clear(spread, format, point, usual) { return usual }
  Bearing.all.first_where(bearing => is_clear(spread, format, point, bearing))
    else toward_middle(room_for(spread, format, point), point)
}

spec fn is_readable(spread: Spread, format: Format, point: Point, bearing: Bearing) -> Bool {
  spread.shows(format, point) and every medium: Medium {
    leaf = Leaf { spread, format, medium }
    name = under_name(leaf, point, bearing)
    spread.page(format, spread.side_of(point)).contains(name)
      and not name.overlaps(leaf.under_folio(:first))
      and not name.overlaps(leaf.under_folio(:second))
  }
}

// A place that's in the strip has no page, and its name just stays in the frame.
fn room_for(spread: Spread, format: Format, point: Point) -> Area {
  if spread.shows(format, point) {
    spread.page(format, spread.side_of(point))
  } else {
    spread.frame(format)
  }
}

fn is_clear(spread: Spread, format: Format, point: Point, bearing: Bearing) -> Bool {
  claim is_readable(spread, format, point, bearing) == (result and spread.shows(format, point))

  Medium.all.all(medium => {
    leaf = Leaf { spread, format, medium }
    name = under_name(leaf, point, bearing)
    room_for(spread, format, point).contains(name)
      and not (name.overlaps(leaf.under_folio(:first)) or name.overlaps(leaf.under_folio(:second)))
  })
}

// A name is under half as wide as a page, so there's always room for it this way.
fn toward_middle(room: Area, point: Point) -> Bearing {
  match (point.x < room.center().x, point.y < room.center().y) {
    (true, true) => :south_east
    (true, false) => :north_east
    (false, true) => :south_west
    (false, false) => :north_west
  }
}
