// The landscape as SVG paths, one for each kind of line. They're worked out when the page is built.
import ../paths
import ./curves { rounded }
import ./grid { Grid, Line }
import ./terrain { Terrain }

// The style sheet says how each of these is drawn.
pub type Ink = far_water | near_water | shore | contour | index_contour | river

pub data Layer { key ink: Ink, path: Text }

// From the bottom up.
pub const layers = engrave(Terrain())

fn engrave(land: Terrain) -> List<Layer> {
  [
    Layer { ink: :far_water, path: contours(land.inland, [-480.0, -760.0]) },
    Layer { ink: :near_water, path: contours(land.inland, [-70.0, -160.0, -290.0]) },
    Layer { ink: :shore, path: drawn(land.shores) },
    Layer {
      ink: :contour,
      path: contours(land.heights, List.filled_by(22, i => 20.0 * F64(i + 1))),
    },
    Layer { ink: :index_contour, path: contours(land.heights, [100.0, 200.0, 300.0, 400.0]) },
    Layer {
      ink: :river,
      path: drawn(land.rivers.map(river => river.filter(spot => land.inland.at(spot) > 0.0))),
    },
  ]
}

fn contours(grid: Grid, levels: [F64]) -> Text {
  drawn(levels.flat_map(level => grid.contours(level)))
}

fn drawn(lines: [Line]) -> Text { lines.map(line => paths.through(line.map(rounded))).join("") }
