// Which row of the ribbon each page's piece of trail goes in.
import ./continuations { Run }

// Neighboring spreads overlap, so they take turns among this many rows. A pile may need more.
pub const usual_rows = 3

pub fn rows(runs: [Run]) -> List<Int> {
  claim result.size == runs.size and every row in result { row >= 0 }

  // No page hides another.
  claim are_apart(runs, result)

  var chosen = List<Int>()
  for done, run in runs {
    invariant chosen.size == done and are_apart(runs, chosen)

    var taken = List<Int>()
    for earlier in 0..done {
      invariant every i in 0..earlier {
        if share_trail(runs[i], run) { taken.has(chosen[i]) }
      }

      if share_trail(runs[earlier], run) { taken.push(chosen[earlier]) }
    }

    chosen.push(free_row((run.opening.number - 1).floor_mod(usual_rows), taken))
  }

  chosen
}

// Of the runs that have a row so far, no two that share trail have the same one.
spec fn are_apart(runs: [Run], chosen: [Int]) -> Bool {
  every later in 0..chosen.size {
    every earlier in 0..later {
      if share_trail(runs[earlier], runs[later]) { chosen[earlier] != chosen[later] }
    }
  }
}

fn share_trail(one: Run, other: Run) -> Bool {
  claim result == any meter in one.span.from..one.span.to { other.span.has(meter) }

  one.span.shared_with(other.span).length() > 0
}

// The usual row if it's free, and otherwise the first that is.
fn free_row(usual: Int, taken: [Int]) -> Int {
  claim not taken.has(result)

  if not taken.has(usual) { return usual }
  var row = 0
  while taken.has(row) { row += 1 }

  row
}
