// The layout that the page opens with. It has a few faults to mend, and two pages left.
import ../rules/ground { Point }
import ../rules/layout { Layout }
import ../rules/spread { Format }

pub fn first_draft() -> Layout {
  var layout = Layout(Format { scale: 25, binding: :glued }, 22)
  layout.add(Point(3300, 5250), :sideways)
  layout.add(Point(3700, 8600), :sideways)
  layout.add(Point(3900, 12_300), :upright)
  layout.add(Point(7000, 12_000), :upright)
  layout.add(Point(11_000, 10_700), :sideways)
  layout.add(Point(11_300, 8430), :sideways)
  layout.add(Point(14_700, 13_500), :upright)
  layout.add(Point(17_400, 12_600), :sideways)
  layout.add(Point(20_700, 8900), :sideways)
  layout.add(Point(23_900, 6300), :sideways)
  layout
}
