import ../chart/coast
import ../chart/path { Path }
import ../world/world { World }

// How far inland the worst place is, around the box in which a boat's hull is drawn.
fn farthest_inland(ferry: Ferry) -> F32 {
  var sketch = Shapes()
  add(edit sketch, ferry)
  hull = sketch.first_where(shape => shape.softness == 0) else panic("a boat has a hull")
  corners = [(F32(1), F32(1)), (1, -1), (-1, -1), (-1, 1), (1, 1)].map(((ahead, right)) => {
    hull.pose.place(ahead * hull.size.x / 2, right * hull.size.y / 2)
  })

  // Far from the land, it's safe to look less often.
  var rim = Path.new(corners), along: F32 = 0, farthest: F32 = -999
  while along < rim.length() {
    inland = coast.inland(rim.place_at(along))
    farthest = max(farthest, inland)
    along += max(inland / -3, 0.5)
  }

  farthest
}

fn run_afloat(edit world: World, steps: Int, seconds: F32) {
  for _ in 0..steps {
    world.step(seconds)
    for ferry in world.fleet.ferries { expect farthest_inland(ferry) < 0 }
  }
}

// These are the steps of fast forward, at four frames a second.
test "seven Selkies that are added to round 2 at noon on Day 7 stay on the water for two days" {
  set_time_limit(5m)
  var world = World.under_way(1)
  for _ in 0..1637 * 8 { world.step(0.09375) }
  expect world.date().day == 7 and 12 <= world.date().hour < 13 and world.fleet.coins == 2373
  for _ in 0..7 { world.add_boat(2, :selkie) }
  expect world.fleet.ferries.size == 10
  run_afloat(edit world, 4267, 0.09375)
}

test "a Narwhal on Gorse, Samphire stays on the water for three days, whenever on Day 2 she's bought" {
  set_time_limit(5m)
  hour = F32(each(0..8) * 3)
  var world = World(1, spare_coins: 480)
  while world.date().day < 2 or world.date().hour < hour { world.step(0.1) }
  world.start_round([:gorse, :samphire], :narwhal)
  expect world.fleet.ferries.size == 4
  run_afloat(edit world, 6000, 0.1)
}
