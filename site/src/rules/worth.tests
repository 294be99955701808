import ../land/marram_way { route }
import ./model
import ./samples { laid, near_trail, saved, straight }
import ./spread { Format, Orientation }

fn words_for(spreads: [(Int, Int, Orientation)], place: Point) -> List<Text> {
  places = [Place { name: "Ford", kind: :junction, point: place, distance: place.x }]
  of_each(laid(spreads), Route { trail: straight, places }).map(it => it.in_words())
}

test "what's in another spread's binding is only here" {
  // The first has 900 to 5,100 but for 2,880 to 3,120. The second has 1,900 to 6,100 but for 3,880
  // to 4,120.
  expect words_for([(3000, 5000, :upright), (4000, 5000, :upright)], Point(3050, 5000))
    == ["Only here: 1,240 m of trail", "Only here: 1,240 m of trail, Ford"]
}

test "a spread with only a place isn't spare, and one with neither trail nor place is" {
  expect words_for([(3000, 9000, :upright), (9000, 9000, :upright)], Point(2000, 9000))
    == ["Only here: Ford", "Spare: nothing is lost without it"]
}

test "an empty book has no worths" { expect words_for([], Point(0, 0)) == [] }

test "each spread's worth agrees with a walk along the Marram Way" (
  format: Format,
  drawn: [(u8, i8, i8, Orientation); 8],
) {
  set_time_limit(120s)
  layout = saved(format, 24, near_trail(drawn))
  expect of_each(layout, route).map(it => (it.meters, it.places.map(place => place.name)))
    == model.only_here(layout.spreads, format)
}
