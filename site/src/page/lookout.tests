import random
import ../chart/coast
import ../paint/boats
import ../paint/shapes { Shape, Shapes }
import ../rules/models { Model }
import ../world/world { World }

// The parts of a boat as it's drawn, apart from shadows. The first is its hull.
fn parts_of(ferry: Ferry) -> List<Shape> {
  var sketch = Shapes()
  boats.add(edit sketch, ferry)
  sketch.filter(shape => shape.softness == 0)
}

fn is_within(place: Vec2, shape: Shape, margin: F32) -> Bool {
  (offset, heading) = (place - shape.pose.at, shape.pose.heading)
  offset.dot(heading).abs() < shape.size.x / 2 + margin
    and offset.dot(heading.perpendicular()).abs() < shape.size.y / 2 + margin
}

test "a tap anywhere on a boat picks it, and one that's well away from all boats doesn't" (
  seed: Int,
) {
  var rng = random.new(seed), seen = World(seed, spare_coins: 9000)
  for _ in 0..7 { seen.add_boat(1 + rng.below(2), Model.all[rng.below(4)]) }
  for _ in 0..10 + rng.below(300) { seen.step(0.1) }

  ferries = seen.fleet.ferries
  hulls = ferries.map(ferry => parts_of(ferry)[0])
  for i, hull in hulls {
    for _ in 0..40 {
      place = hull.pose.place(F32(rng.float() - 0.5) * 80, F32(rng.float() - 0.5) * 50)
      if is_within(place, hull, -0.01) and hulls.count(it => is_within(place, it, 0.01)) == 1 {
        expect subject_at(place, ferries) == some(:boat(ferries[i].id))
      }

      if hulls.all(it => not is_within(place, it, 13)) {
        expect subject_at(place, ferries) == islands.port_at(place).map(port => Subject.pier(port))
      }
    }
  }
}

test "a tap on an island's land picks the island, however close a boat is" (seed: Int) {
  var rng = random.new(seed), seen = World(seed, spare_coins: 9000)
  for _ in 0..7 { seen.add_boat(1 + rng.below(2), Model.all[rng.below(4)]) }
  for _ in 0..10 + rng.below(300) { seen.step(0.1) }

  for ferry in seen.fleet.ferries {
    for _ in 0..100 {
      place = ferry.pose().place(F32(rng.float() - 0.5) * 60, F32(rng.float() - 0.5) * 40)
      if coast.drawn_inland(place) > 0 and islands.port_at(place) is some(port) {
        expect subject_at(place, seen.fleet.ferries) == some(:pier(port))
      }
    }
  }
}
