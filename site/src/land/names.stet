// The lettering on the map.
import ../rules/findings { Place }
import ../rules/lettering { Bearing, Caption, NameWidth }
import ./curves { Mark }

pub type Lettering = sea | water | land

// `slant` is in degrees, clockwise.
pub data Name { key text: Text, mark: Mark, lettering: Lettering, slant: Int = 0 }

pub const scenery: List<Name> = [
  Name { text: "THE SLEEVE", mark: (135, 177), lettering: :sea },
  Name { text: "Marram Bay", mark: (206, 126), lettering: :water },
  Name { text: "Withy Roads", mark: (80, 134), lettering: :water },
  Name { text: "Kitter Sound", mark: (29, 81), lettering: :water, slant: -58 },
  Name { text: "The Ebb", mark: (111, 112), lettering: :water, slant: -80 },
  Name { text: "Ansel Pool", mark: (21, 30), lettering: :water },
  Name { text: "Farthing Deep", mark: (255, 94), lettering: :water, slant: -56 },
  Name { text: "Lantern Head", mark: (22, 151), lettering: :land },
  Name { text: "Orrin Ness", mark: (157, 165), lettering: :land },
  Name { text: "Gannet Holm", mark: (97, 167), lettering: :land },
  Name { text: "The Calf", mark: (14, 66), lettering: :land },
  Name { text: "Halfpenny Rock", mark: (249, 131), lettering: :land },
  Name { text: "Prior’s Wood", mark: (151, 75), lettering: :land },
  Name { text: "Hollin Chase", mark: (221, 52), lettering: :land },
  Name { text: "Snipe Moss", mark: (181, 74), lettering: :land },
  Name { text: "River Ebb", mark: (133, 40), lettering: :land, slant: -72 },
]

// Which side of a place its name goes on, to keep clear of the trail.
pub table usual_bearing(place: Str) -> Bearing {
  "Ebbing Bridge" or "Farthing Quay" or "Marram" => :north
  "Ferry Fork" or "Gallows Cross" or "Keeper’s Turn" or "Mussel Hythe" => :west
  "Saltcote" or "Pedlar’s Gate" or "Withy Haven" => :south
  else => :east
}

// These leave room for a font that's a fifth wider than Times, as far as there's room to give.
table width_of(place: Str) -> NameWidth {
  "Saltcote"                           => 57
  "St Orrin" or "Marram"               => 61
  "Kittering"                          => 65
  "Ferry Fork" or "Three Stiles"       => 71
  "Port Ansel" or "Monk’s Post"        => 75
  "Pedlar’s Gate" or "Keeper’s Turn"   => 85
  "Gallows Cross" or "Wreckers’ Stile" => 88
  "Withy Haven"                        => 91
  else                                 => 96
}

pub fn caption_of(place: Place) -> Caption {
  Caption { point: place.point, width: width_of(place.name) }
}
