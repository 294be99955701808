// The names of the seas, shores and woods. marram_way.stet has the villages and junctions.
import ./curves { Mark }

pub type Lettering = sea | water | land

// `slant` is in degrees, clockwise.
pub data Name { key text: Text, mark: Mark, lettering: Lettering, slant: Int = 0 }

pub const scenery: List<Name> = [
  Name { text: "THE SLEEVE", mark: (135, 177), lettering: :sea },
  Name { text: "Marram Bay", mark: (206, 126), lettering: :water },
  Name { text: "Withy Roads", mark: (80, 134), lettering: :water },
  Name { text: "Kitter Sound", mark: (29, 81), lettering: :water, slant: -58 },
  Name { text: "The Ebb", mark: (111, 112), lettering: :water, slant: -80 },
  Name { text: "Ansel Pool", mark: (21, 30), lettering: :water },
  Name { text: "Farthing Deep", mark: (255, 94), lettering: :water, slant: -56 },
  Name { text: "Lantern Head", mark: (22, 151), lettering: :land },
  Name { text: "Orrin Ness", mark: (157, 165), lettering: :land },
  Name { text: "Gannet Holm", mark: (97, 167), lettering: :land },
  Name { text: "The Calf", mark: (14, 66), lettering: :land },
  Name { text: "Halfpenny Rock", mark: (249, 131), lettering: :land },
  Name { text: "Prior’s Wood", mark: (151, 75), lettering: :land },
  Name { text: "Hollin Chase", mark: (221, 52), lettering: :land },
  Name { text: "Snipe Moss", mark: (181, 74), lettering: :land },
  Name { text: "River Ebb", mark: (133, 40), lettering: :land, slant: -72 },
]
