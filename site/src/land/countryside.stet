// What's on the land: lanes, side paths, woods, marshes, cliffs and houses.
import math { tau }
import random { Rng }
import vectors { vec2 }
import extra/perlin { Noise }
import ./curves { GridRef, Spot, line_through, spot_of }
import ./grid { Line }
import ./marram_way { route }
import ./terrain { Terrain }

const lane_courses: List<List<GridRef>> = [
  [(46, 27), (56, 27), (68, 22), (84, 12), (96, -4)],
  [(46, 27), (54, 42), (56, 58), (49, 76)],
  [(49, 76), (64, 72), (82, 68), (102, 62), (120, 63), (138, 68), (160, 84), (176, 90), (190, 100)],
  [(79, 114), (86, 100), (88, 82), (82, 68)],
  [(39, 133), (41, 119), (50, 104), (55, 88), (49, 76)],
  [(124, 123), (134, 127), (144, 134), (152, 141), (158, 126), (160, 104), (160, 84)],
  [(190, 100), (205, 89), (224, 82), (232, 71), (244, 73), (254, 50), (275, 36)],
  [(120, 63), (114, 48), (120, 22), (118, -4)],
]

// One of these leaves the trail at each junction.
const path_courses: List<List<GridRef>> = [
  [(32, 53), (44, 51), (54, 42), (70, 44), (82, 40)],
  [(31, 106), (40, 109), (50, 104)],
  [(55, 120), (60, 106), (71, 90), (88, 82)],
  [(86, 100), (98, 95), (104, 96)],
  [(117, 91), (124, 88), (134, 82), (138, 68)],
  [(166, 120), (157, 115), (145, 113), (134, 127)],
  [(216, 105), (214, 94), (216, 84), (214, 72)],
]

// A rough ellipse, whose radii are in hundreds of meters.
data Patch { center: GridRef, radii: (Int, Int) }

const woods: List<Patch> = [
  Patch { center: (108, 48), radii: (9, 12) },
  Patch { center: (142, 84), radii: (11, 7) },
  Patch { center: (201, 52), radii: (10, 14) },
  Patch { center: (70, 62), radii: (10, 5) },
  Patch { center: (140, 16), radii: (12, 8) },
  Patch { center: (255, 28), radii: (8, 9) },
  Patch { center: (58, 10), radii: (9, 5) },
]

const marshes: List<Patch> = [
  Patch { center: (183, 82), radii: (11, 6) },
  Patch { center: (103, 74), radii: (7, 6) },
]

pub fn lanes() -> List<Line> { lane_courses.map(course => line_through(course, :winding)) }

pub fn side_paths() -> List<Line> { path_courses.map(course => line_through(course, :winding)) }

pub fn trees() -> List<Spot> { woods.flat_map(wood => scatter(wood, 150.0)) }

pub fn reeds() -> List<Spot> { marshes.flat_map(marsh => scatter(marsh, 270.0)) }

// Random spots in a patch, no two of which are closer than `apart`.
fn scatter(patch: Patch, apart: F64) -> List<Spot> {
  var rng = random.new(patch.center.0), spots = List<Spot>()
  for _ in 0..600 {
    offset = vec2(rng.float(), rng.float()) * 2.6 - vec2(1.3, 1.3)
    spot = spot_of(patch.center) + offset.times(spot_of(patch.radii))
    fringe = 1.0 + 0.3 * Noise { grid_spacing: 1100.0 }.sample(spot.x, spot.y)
    if offset.length() < fringe and spots.all(other => (other - spot).length() > apart) {
      spots.push(spot)
    }
  }

  spots
}

// Short strokes that run inland from each exposed piece of shore.
pub fn cliffs(land: Terrain) -> List<Line> {
  var rng = random.new(1), strokes = List<Line>()
  for shore in land.shores {
    for i in 4..shore.size - 4 by 2 {
      spot = shore[i]
      if Noise { grid_spacing: 5000.0, seed: 4 }.sample(spot.x, spot.y) < 0.1 { continue }

      across =
        turned((shore[i + 4] - shore[i - 4]).normalize_or_zero()) * (70.0 + 90.0 * rng.float())
      is_landward = land.inland.at(spot + across) > land.inland.at(spot - across)
      strokes.push([spot, if is_landward { spot + across } else { spot - across }])
    }
  }

  strokes
}

// Each house is one short, thick stroke.
pub fn houses(land: Terrain) -> List<Line> {
  var rng = random.new(2), strokes = List<Line>()
  for village in route.places.filter(place => place.kind == :village) {
    for _ in 0..18 {
      outward = any_heading(edit rng)
      spot =
        vec2(F64(village.point.x), F64(village.point.y)) + outward * (170.0 + 220.0 * rng.float())
      if land.inland.at(spot) > 80.0 { strokes.push([spot, spot + turned(outward) * 65.0]) }
    }
  }

  strokes
}

fn any_heading(edit rng: Rng) -> Spot {
  angle = rng.float() * tau
  vec2(angle.cos(), angle.sin())
}

fn turned(heading: Spot) -> Spot { vec2(heading.y, -heading.x) }
