// How many pages the planner needs for the whole Marram Way, in each format. The 78 searches are
// too slow for a constant, so their answers are written here, and a test repeats every one.
import ../rules/spread { Format, closest_scale }

// Each row runs from the closest scale to the widest.
const sewn = [
  38, 36, 34, 32, 28, 28, 26, 24, 24, 22, 20, 20, 20, 20, 18, 18, 16, 16, 16, 14, 14, 14, 14, 12,
  12, 12,
]

const glued = [
  38, 36, 34, 32, 28, 28, 26, 24, 24, 22, 20, 20, 20, 18, 18, 18, 16, 16, 16, 14, 14, 14, 14, 14,
  14, 12,
]

const wire = [
  38, 36, 34, 32, 30, 28, 28, 24, 24, 22, 22, 20, 20, 20, 18, 18, 16, 16, 16, 16, 14, 14, 14, 14,
  14, 12,
]

pub fn pages_needed(format: Format) -> Int {
  column = format.scale - closest_scale
  match format.binding {
    :sewn => sewn[column]
    :glued => glued[column]
    :wire => wire[column]
  }
}
