// The landscape as SVG paths, one for each kind of line. They're worked out when the page is built.
import ../paths
import ./countryside
import ./curves { Spot, rounded }
import ./grid { Grid, Line }
import ./terrain { Terrain }

// The style sheet says how each of these is drawn.
pub type Ink =
  | far_water
  | near_water
  | shore
  | contour
  | index_contour
  | cliff
  | reed
  | tree
  | river
  | lane_edge
  | lane
  | side_path
  | house

pub data Layer { key ink: Ink, path: Text }

const round_tree = "m0 70v-25a54 50 0 1 1 1 0"
const tuft_of_reeds = "m-85 0h170m-85 0v-80m-30 80l-25 -60m85 60l25 -60"

// From the bottom up.
pub const layers = engrave(Terrain())

fn engrave(land: Terrain) -> List<Layer> {
  rivers = land.rivers.map(river => river.filter(spot => land.inland.at(spot) > -30.0))
  lanes = drawn(countryside.lanes())
  [
    Layer { ink: :far_water, path: contours(land.inland, [-480.0, -760.0]) },
    Layer { ink: :near_water, path: contours(land.inland, [-70.0, -160.0, -290.0]) },
    Layer { ink: :shore, path: drawn(land.shores) },
    Layer {
      ink: :contour,
      path: contours(land.heights, List.filled_by(22, i => 20.0 * F64(i + 1))),
    },
    Layer { ink: :index_contour, path: contours(land.heights, [100.0, 200.0, 300.0, 400.0]) },
    Layer { ink: :cliff, path: drawn(countryside.cliffs(land)) },
    Layer { ink: :reed, path: stamped(countryside.reeds(), tuft_of_reeds) },
    Layer { ink: :tree, path: stamped(countryside.trees(), round_tree) },
    Layer { ink: :river, path: drawn(rivers) },
    Layer { ink: :lane_edge, path: lanes },
    Layer { ink: :lane, path: lanes },
    Layer { ink: :side_path, path: drawn(countryside.side_paths()) },
    Layer { ink: :house, path: drawn(countryside.houses(land)) },
  ]
}

fn contours(grid: Grid, levels: [F64]) -> Text {
  drawn(levels.flat_map(level => grid.contours(level)))
}

fn drawn(lines: [Line]) -> Text { lines.map(line => paths.through(line.map(rounded))).join("") }

// Repeats a symbol, which is a path of relative steps, at each spot.
fn stamped(spots: [Spot], symbol: Str) -> Text {
  spots.map(spot => paths.through([rounded(spot)]) + symbol).join("")
}
