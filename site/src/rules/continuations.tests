import ./layout { Layout }
import ./samples { laid, straight }

// Each spread's notes, in words.
fn notes(layout: Layout, trail: Trail) -> List<Text> {
  openings = book.bind(layout, trail)
  all_runs = runs(openings, layout.format, trail)
  openings.map(opening => around(opening, all_runs, layout.format, trail).map(describe).join(", "))
}

fn describe(note: Continuation) -> Text {
  gap = if note.has_gap { " over a gap" } else { "" }
  "{note.edge.name} {note.direction.name} to {note.page}{gap}"
}

test "each edge names the one page that carries on" {
  // The frames are 0 to 4,100, 1,000 to 5,200 and 5,200 to 9,400.
  layout = laid([(2000, 5000, :upright), (3100, 5000, :upright), (7300, 5000, :upright)])
  expect notes(layout, straight)
    == ["east onward to 5", "west back to 2, east onward to 6", "west back to 5"]
}

test "an edge in the next spread's binding, or short of its frame, has a gap" {
  layout = laid([(2000, 5000, :upright), (4100, 5000, :upright), (8301, 5000, :upright)])
  expect notes(layout, straight) == [
    "east onward to 5 over a gap",
    "west back to 2 over a gap, east onward to 6 over a gap",
    "west back to 5 over a gap",
  ]
}

test "of two pages that carry on, the one that goes further is named" {
  layout = laid([(2000, 5000, :upright), (3000, 5000, :upright), (5000, 4000, :sideways)])
  expect notes(layout, straight)[0] == "east onward to 7"
}

test "the northern page of a sideways spread is its first" {
  northward = Trail.through([Point(5000, 8000), Point(5000, 1000)])
  layout = laid([(5000, 6000, :sideways), (5000, 2000, :sideways)])
  expect notes(layout, northward) == ["north onward to 5", "south back to 2"]
}

test "a trail that weaves over an edge gets each note once, and none to its own spread" {
  weave = Trail.through([3000, 5000, 3000, 5000].map(x => Point(x, 5000)))
  expect notes(laid([(2000, 5000, :upright)]), weave) == [""]
  expect notes(laid([(2000, 5000, :upright), (6000, 5000, :upright)]), weave)[0]
    == "east onward to 4, east back to 4"
}
