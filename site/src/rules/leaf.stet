// A proof's paper, which its arrows, names and page numbers have to share.
import ./ground { Area }
import ./spread { Format, Side, Spread }

// Symbols are measured in dots. A dot takes more paper on the screen, where a proof is shrunk.
pub table Medium | dot_microns: Int {
  screen         | 480
  print          | 300
}

// The corner that a page's number takes, in dots.
pub const folio_width = 24
pub const folio_height = 19

// A spread's proof, as it's drawn in one medium.
pub data Leaf { spread: Spread, format: Format, medium: Medium }

pub fn Leaf.meters(self, dots: Int) -> Int {
  claim 0 <= 1000 * result - dots * @medium.dot_microns * @format.scale < 1000

  (dots * @medium.dot_microns * @format.scale).ceil_div(1000)
}

// The first page's number is at the top left, and the second's is in the corner across the fold.
pub fn Leaf.under_folio(self, side: Side) -> Area {
  page = @spread.page(@format, side)
  (width, height) = (@meters(folio_width), @meters(folio_height))
  match (side, @spread.orientation) {
    (:first, _) => Area { ..page, right: page.left + width, bottom: page.top + height }
    (:second, :upright) => Area { ..page, left: page.right - width, bottom: page.top + height }
    (:second, :sideways) => Area { ..page, right: page.left + width, top: page.bottom - height }
  }
}
