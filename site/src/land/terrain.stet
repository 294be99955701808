// The lie of the invented land: its shores, rivers and hills.
import extra/perlin { Noise }
import ./curves { GridRef, Spot, line_through, spot_of }
import ./grid { Grid, Line }

// The mainland's outline closes beyond the sheet's north-east corner.
const mainland: List<GridRef> = [
  (38, -10), (40, 6), (34, 15), (35, 23), (41, 28), (38, 35), (30, 42), (26, 52), (30, 61),
  (39, 67), (44, 76), (42, 86), (34, 94), (25, 101), (21, 112), (15, 121), (13, 131), (20, 137),
  (30, 134), (38, 139), (49, 135), (57, 126), (67, 120), (78, 119), (88, 122), (97, 118),
  (102, 108), (104, 97), (110, 88), (114, 78), (119, 69), (120, 79), (117, 90), (116, 101),
  (119, 112), (118, 123), (123, 134), (130, 142), (134, 153), (143, 158), (152, 154), (157, 145),
  (166, 141), (170, 131), (172, 121), (180, 111), (192, 105), (204, 106), (214, 112), (224, 116),
  (233, 113), (236, 102), (235, 92), (240, 84), (247, 79), (251, 70), (258, 63), (268, 61),
  (285, 52), (290, -20), (38, -10),
]

const islands: List<List<GridRef>> = [
  [(92, 146), (99, 141), (107, 145), (108, 153), (100, 158), (94, 154), (92, 146)],
  [(112, 160), (115, 159), (116, 163), (112, 163), (112, 160)],
  [(15, 72), (20, 70), (22, 76), (17, 80), (15, 72)],
  [(9, 142), (12, 141), (12, 145), (9, 145), (9, 142)],
  [(246, 118), (251, 115), (253, 120), (248, 123), (246, 118)],
]

const river_courses: List<List<GridRef>> = [
  [(150, -5), (141, 12), (129, 24), (128, 40), (120, 52), (120, 63), (118, 73)],
  [(98, 20), (110, 30), (118, 33), (128, 40)],
  [(193, 32), (199, 50), (193, 66), (199, 82), (196, 95), (197, 108)],
  [(74, 58), (62, 64), (52, 71), (40, 72)],
  [(66, 16), (56, 20), (48, 23), (37, 28)],
  [(232, 38), (240, 52), (248, 60), (255, 69)],
  [(158, 76), (145, 88), (132, 97), (115, 104)],
]

// `rise` is how far the hill stands above the land around it, and `reach` is about its radius.
pub data Hill { key name: Text, at: GridRef, rise: F64, reach: F64 }

pub const hills: List<Hill> = [
  Hill { name: "Ansel Beacon", at: (82, 40), rise: 270.0, reach: 2300.0 },
  Hill { name: "Hare Down", at: (71, 90), rise: 190.0, reach: 1500.0 },
  Hill { name: "Great Hollin", at: (165, 46), rise: 350.0, reach: 2300.0 },
  Hill { name: "Corbie Fell", at: (224, 24), rise: 300.0, reach: 2200.0 },
  Hill { name: "Orrin’s Seat", at: (145, 113), rise: 180.0, reach: 1300.0 },
  Hill { name: "The Loaf", at: (214, 72), rise: 140.0, reach: 1000.0 },
]

// The land is shaped by water that's within this many meters of it.
const water_reach = 1500.0

// `inland` has the distance from the shore, and is negative at sea.
pub data Terrain { shores: List<Line>, rivers: List<Line>, inland: Grid, heights: Grid }

pub fn Terrain.new() -> Terrain {
  shores = ([mainland] + islands).map(outline => line_through(outline, :rocky))
  var inland = Grid.distances(shores.flat_map(line => line), water_reach)
  inland.negate_outside(shores)

  rivers = river_courses.map(course => line_through(course, :winding))
  from_river = Grid.distances(rivers.flat_map(line => line), water_reach)
  heights = Grid.of(
    spot => upland(spot) * eased(inland.at(spot)) * (0.3 + 0.7 * eased(from_river.at(spot)))
  )
  Terrain { shores, rivers, inland, heights }
}

// The height that the land would have if no water had worn it down.
fn upland(spot: Spot) -> F64 {
  roughness = Noise { grid_spacing: 4200.0, seed: 3, octaves: 4, gain: 0.42 }.sample(spot.x, spot.y)
  var height = 75.0
  for hill in hills {
    height += hill.rise * (-(spot - spot_of(hill.at)).length_squared() / hill.reach.powi(2)).exp()
  }

  height + 70.0 * roughness
}

// This goes from 0 at the water's edge to 1 out of its reach, steeply at first.
fn eased(distance: F64) -> F64 { 1.0 - (1.0 - max(distance, 0.0) / water_reach).powi(2) }
