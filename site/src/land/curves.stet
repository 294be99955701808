// Turns a few points that were placed by hand into a line that looks surveyed.
import vectors { Vec2, vec2 }
import extra/perlin { Noise }
import ../rules/ground { Point }

// A position in meters that needn't be whole.
pub type Spot = Vec2<F64>

// A grid reference, which is in hundreds of meters, and handier to write.
pub type GridRef = (Int, Int)

// How far a line strays from its smooth course, over what distance, and how finely it's drawn. Two
// lines of one grain stray alike, so they still meet wherever they share a grid reference.
pub table Grain | sway: F64 | wavelength: F64 | step: F64 {
  rocky         | 260.0     | 1500.0          | 35.0
  winding       | 170.0     | 1300.0          | 70.0
}

pub fn spot_of(at: GridRef) -> Spot { vec2(F64(at.0), F64(at.1)) * 100.0 }

pub fn rounded(spot: Spot) -> Point {
  Point(spot.x.round().to_int_clamped(), spot.y.round().to_int_clamped())
}

pub fn strayed(spot: Spot, grain: Grain) -> Spot {
  east = Noise { grid_spacing: grain.wavelength, seed: 11, octaves: 4, gain: 0.55 }
  south = Noise { ..east, seed: 12 }
  spot + vec2(east.sample(spot.x, spot.y), south.sample(spot.x, spot.y)) * grain.sway
}

pub fn line_through(course: [GridRef], grain: Grain) -> List<Spot> {
  spots = course.map(spot_of)
  last = spots.size - 1
  var line = List<Spot>()
  for i in 0..last {
    (before, from, to, after) =
      (spots[max(i - 1, 0)], spots[i], spots[i + 1], spots[min(i + 2, last)])
    steps = ((to - from).length() / grain.step).ceil().to_int_clamped()
    for step in 0..steps {
      line.push(catmull_rom(before, from, to, after, F64(step) / F64(steps)))
    }
  }

  line.push(spots[last])
  line.map(spot => strayed(spot, grain))
}

fn catmull_rom(before: Spot, from: Spot, to: Spot, after: Spot, t: F64) -> Spot {
  linear = to - before
  square = before * 2.0 - from * 5.0 + to * 4.0 - after
  cube = (from - to) * 3.0 + after - before
  from + (linear + (square + cube * t) * t) * (t / 2.0)
}
