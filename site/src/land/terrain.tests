import vectors { vec2 }
import ./marram_way { route }

test "the trail keeps its feet dry" {
  inland = Terrain().inland
  for leg in route.trail.legs {
    expect inland.at(vec2(F64(leg.end.x), F64(leg.end.y))) > 100.0
  }
}
