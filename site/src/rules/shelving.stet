// Which row of the ribbon each page's piece of trail goes in.
import ./continuations { Run }

// Neighboring spreads overlap, so they take turns among this many rows.
pub const usual_rows = 3

pub fn rows(runs: [Run]) -> List<Int> {
  claim result.size == runs.size and every row in result { row >= 0 }

  // No page hides another.
  claim every later in 0..runs.size {
    every earlier in 0..later {
      result[earlier] != result[later] or every meter: Int {
        not (runs[earlier].span.has(meter) and runs[later].span.has(meter))
      }
    }
  }

  runs.map(run => (run.opening.number - 1).floor_mod(usual_rows))
}
