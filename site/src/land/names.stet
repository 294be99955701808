// The names of the seas, shores and woods. marram_way.stet has the villages and junctions.
import ./curves { GridRef }

pub type Lettering = sea | water | land

// `slant` is in degrees, clockwise.
pub data Name { key text: Text, at: GridRef, lettering: Lettering, slant: Int = 0 }

pub const scenery: List<Name> = [
  Name { text: "THE SLEEVE", at: (135, 177), lettering: :sea },
  Name { text: "Marram Bay", at: (206, 126), lettering: :water },
  Name { text: "Withy Roads", at: (80, 134), lettering: :water },
  Name { text: "Kitter Sound", at: (29, 81), lettering: :water, slant: -58 },
  Name { text: "The Ebb", at: (111, 112), lettering: :water, slant: -80 },
  Name { text: "Ansel Pool", at: (21, 30), lettering: :water },
  Name { text: "Farthing Deep", at: (255, 94), lettering: :water, slant: -56 },
  Name { text: "Lantern Head", at: (22, 151), lettering: :land },
  Name { text: "Orrin Ness", at: (157, 165), lettering: :land },
  Name { text: "Gannet Holm", at: (97, 167), lettering: :land },
  Name { text: "The Calf", at: (14, 66), lettering: :land },
  Name { text: "Halfpenny Rock", at: (249, 131), lettering: :land },
  Name { text: "Prior’s Wood", at: (151, 75), lettering: :land },
  Name { text: "Hollin Chase", at: (221, 52), lettering: :land },
  Name { text: "Snipe Moss", at: (181, 74), lettering: :land },
  Name { text: "River Ebb", at: (133, 40), lettering: :land, slant: -72 },
]
