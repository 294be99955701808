// Saved books that lose nothing. In each, pages 2–3 hang over the sheet's edge.
import ./layout { Layout }
import ./samples { saved }
import ./spread { Format }

// Its last spread is spare.
pub fn sewn_at_28() -> Layout {
  saved(Format { scale: 28, binding: :sewn }, 22, [
    (1922, 4379, :upright), (7012, 8227, :upright), (4788, 11272, :upright),
    (6976, 12347, :upright), (10779, 9002, :sideways), (11235, 10429, :sideways),
    (14713, 12374, :sideways), (19128, 10684, :upright), (21590, 9078, :upright),
    (21805, 5520, :upright),
  ])
}

pub fn wire_at_29() -> Layout {
  saved(Format { scale: 29, binding: :wire }, 24, [
    (1827, 4435, :upright), (7207, 8403, :upright), (4644, 11251, :upright),
    (6795, 11281, :upright), (9722, 8262, :upright), (14177, 12853, :sideways),
    (15149, 11495, :upright), (20849, 9008, :upright), (21771, 8385, :upright),
  ])
}

pub fn glued_at_34() -> Layout {
  saved(Format { scale: 34, binding: :glued }, 14, [
    (1352, 4715, :upright), (4260, 10032, :sideways), (6174, 9306, :upright),
    (9183, 8373, :upright), (15597, 13062, :upright), (18454, 12005, :upright),
    (21120, 8732, :upright),
  ])
}
