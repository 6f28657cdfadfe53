import shading { vec2 }
import ../rules/ports { Port }

// A place in each square meter of the land that's drawn joined to this one.
fn joined_to(start: Vec2) -> List<Vec2> {
  var found = List<Vec2>(), seen = Set<(Int, Int)>(), to_visit: List<(Int, Int)> = [(0, 0)]
  while to_visit.pop() is some((x, y)) {
    place = start + vec2(F32(x), F32(y))
    if seen.add((x, y)) and drawn_inland(place) > 0 {
      found.push(place)
      to_visit.extend([(x + 1, y), (x - 1, y), (x, y + 1), (x, y - 1)])
    }
  }

  found
}

test "all the land that's drawn joined to an island counts as that island" {
  port = each(Port.all)
  places = joined_to(islands.island(port).center)
  expect places.size > 5000 and places.count(place => islands.port_at(place) != port) == 0
}

test "all of a pier counts as its island" {
  port = each(Port.all)
  (back, right) = (each(F32(0), islands.pier_length), each(F32(-8), 0, 8))
  expect islands.port_at(islands.island(port).pier_head().place(-back, right)) == port
}

test "no part of a skerry counts as an island" {
  places = joined_to(each(islands.skerries).center)
  expect places.size > 10 and places.count(place => islands.port_at(place) is not none) == 0
}

test "the open sea counts as no island" {
  for x in -350..350 by 5 {
    for y in -270..270 by 5 {
      place = vec2(F32(x), F32(y))
      if drawn_inland(place) < -18 { expect islands.port_at(place) is none }
    }
  }
}
