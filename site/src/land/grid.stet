// A number at every hundred meters of the sheet, such as a height, and the contours of it.
import vectors { vec2 }
import ../rules/ground { sheet }
import ./curves { Spot }

const spacing = 100
const columns = sheet.width() / spacing + 1
const rows = sheet.height() / spacing + 1

pub type Line = List<Spot>

pub type Grid { values: List<F64> }

fn spot_at(node: Int) -> Spot {
  vec2(F64(node % columns * spacing), F64(node / columns * spacing))
}

fn nearest(meters: F64, count: Int) -> Int {
  (meters / F64(spacing)).round().to_int_clamped(0, count - 1)
}

pub fn Grid.of(value_at: fn(Spot) -> F64) -> Grid {
  Grid { values: List.filled_by(columns * rows, node => value_at(spot_at(node))) }
}

// The distance to the nearest of the spots, or `limit` if that's less.
pub fn Grid.distances(spots: [Spot], limit: F64) -> Grid {
  var values = List.filled(columns * rows, limit)
  for spot in spots {
    for row in nearest(spot.y - limit, rows)..=nearest(spot.y + limit, rows) {
      for column in nearest(spot.x - limit, columns)..=nearest(spot.x + limit, columns) {
        node = row * columns + column
        values[node] = min(values[node], (spot_at(node) - spot).length())
      }
    }
  }

  Grid { values }
}

// Negates each value that has an even number of the outlines' edges to its west.
pub fn Grid.negate_outside(edit self, outlines: [Line]) {
  for row in 0..rows {
    crossings = outlines.flat_map(outline => crossings_at(outline, F64(row * spacing)))
    for node in row * columns..(row + 1) * columns {
      if crossings.count(x => x < spot_at(node).x) % 2 == 0 { @values[node] = -@values[node] }
    }
  }
}

fn crossings_at(line: [Spot], y: F64) -> List<F64> {
  var crossings = List<F64>()
  for i in 1..line.size {
    (from, to) = (line[i - 1], line[i])
    if (from.y < y) != (to.y < y) {
      crossings.push(from.mix(to, (y - from.y) / (to.y - from.y)).x)
    }
  }

  crossings
}

pub fn Grid.at(self, spot: Spot) -> F64 {
  @values[nearest(spot.y, rows) * columns + nearest(spot.x, columns)]
}

// Two neighboring nodes that a contour passes between.
data Gate { low: Int, high: Int }

// Traces the contours at one level, by marching squares.
pub fn Grid.contours(self, level: F64) -> List<Line> {
  var next = @gates(level)
  entered = Set.of(next.values())

  // Lines that begin at the sheet's edge go first, so that each is traced in one piece.
  var lines = List<Line>()
  for start in next.keys().sorted_by(gate => entered.has(gate)) {
    var gates: List<Gate> = [start]
    while next.swap_remove(gates[gates.size - 1]) is some(gate) { gates.push(gate) }

    if gates.size > 1 { lines.push(gates.map(gate => @spot_in(gate, level))) }
  }

  lines
}

// For each gate by which a contour enters a square, the gate by which it leaves.
fn Grid.gates(self, level: F64) -> Map<Gate, Gate> {
  var next = Map<Gate, Gate>()
  for node in 0..(rows - 1) * columns {
    if node % columns == columns - 1 { continue }
    corners = [node, node + 1, node + columns + 1, node + columns]
    for side in 0..4 {
      entry = Gate { low: corners[side], high: corners[(side + 1) % 4] }
      if not (@values[entry.low] < level <= @values[entry.high]) { continue }

      var last_high = side + 1
      while @values[corners[(last_high + 1) % 4]] >= level { last_high += 1 }

      next[entry] = Gate { low: corners[(last_high + 1) % 4], high: corners[last_high % 4] }
    }
  }

  next
}

fn Grid.spot_in(self, gate: Gate, level: F64) -> Spot {
  (low, high) = (@values[gate.low], @values[gate.high])
  spot_at(gate.low).mix(spot_at(gate.high), (level - low) / (high - low))
}
