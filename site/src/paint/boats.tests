import random { Rng }
import ../chart/coast
import ../chart/path { Path }
import ../rules/models { Model }
import ../rules/ports { Port }
import ../rules/rounds { Round }
import ../world/fleet { Fleet, any_round }
import ../world/helm { Overlaps }
import ../world/pier { Pier }
import ../world/world { World }

// How far inland the worst place is, around the box in which a boat's hull is drawn.
fn farthest_inland(ferry: Ferry) -> F32 {
  var sketch = Shapes()
  add(edit sketch, ferry)
  hull = sketch.first_where(shape => shape.softness == 0) else panic("a boat has a hull")
  corners = [(F32(1), F32(1)), (1, -1), (-1, -1), (-1, 1), (1, 1)].map(((ahead, right)) => {
    hull.pose.place(ahead * hull.size.x / 2, right * hull.size.y / 2)
  })

  // Far from the land, it's safe to look less often.
  var rim = Path.new(corners), along: F32 = 0, farthest: F32 = -999
  while along < rim.length() {
    inland = coast.drawn_inland(rim.place_at(along))
    farthest = max(farthest, inland)
    along += max(inland / -3, 0.5)
  }

  farthest
}

fn run_afloat(edit world: World, steps: Int, seconds: F32) {
  var overlaps = Overlaps {}
  for _ in 0..steps {
    world.step(seconds)
    overlaps.expect_to_be_brief(world.fleet.ferries)
    for ferry in world.fleet.ferries { expect farthest_inland(ferry) < 0 }
  }
}

// These are the steps of fast forward, at four frames a second.
test "seven Selkies that are added to round 2 at noon on Day 7 stay on the water for two days" {
  set_time_limit(5m)
  var world = World.under_way(1)
  for _ in 0..1637 * 8 { world.step(0.09375) }
  expect world.date().day == 7 and 12 <= world.date().hour < 13 and world.fleet.coins == 2373
  for _ in 0..7 { world.add_boat(2, :selkie) }
  expect world.fleet.ferries.size == 10
  run_afloat(edit world, 4267, 0.09375)
}

test "a Narwhal on Gorse, Samphire stays on the water for three days, whenever on Day 2 she's bought" {
  set_time_limit(5m)
  hour = F32(each(0..8) * 3)
  var world = World(1, spare_coins: 480)
  while world.date().day < 2 or world.date().hour < hour { world.step(0.1) }
  world.start_round([:gorse, :samphire], :narwhal)
  expect world.fleet.ferries.size == 4
  run_afloat(edit world, 6000, 0.1)
}

// A boat is bought if there's room, and otherwise one is sold or a round is redrawn.
fn give_some_order(edit crowd: Fleet, edit rng: Rng) {
  (ferry, model) = (copy crowd.ferries[rng.below(crowd.ferries.size)], Model.all[rng.below(4)])
  number = ferry.route else return
  match (crowd.can_buy(model), rng.below(3)) {
    (true, 0) => crowd.start_round(any_round(edit rng), model)
    (true, _) => crowd.add_boat(number, model)
    (false, 0) => crowd.retire(ferry.id)
    (false, _) => crowd.redraw(number, any_round(edit rng))
  }
}

test "whatever the player orders, every hull is on the water, and every boat makes her calls" (
  seed: Int,
) {
  set_time_limit(2m)
  var rng = random.new(seed), piers = Port.all.map(port => Pier(port)), crowd = Fleet(9000)
  crowd.start_round(any_round(edit rng), Model.all[rng.below(4)])
  while crowd.ferries.size < 10 { give_some_order(edit crowd, edit rng) }

  // For each call of each boat, this has the seconds that she has spent on it. She may have a long
  // crossing, and then find nine boats ahead of her, which take over ten seconds each.
  var spent = Map<(Int, Int), F32>(), overlaps = Overlaps {}
  for tick in 1..=2200 {
    seconds = [F32(0.1), 0.1, 0.1, 0.016][rng.below(4)]
    crowd.step(edit piers, seconds)
    if seconds == 0.1 { overlaps.expect_to_be_brief(crowd.ferries) }
    if tick % 150 == 0 { give_some_order(edit crowd, edit rng) }
    for ferry in crowd.ferries {
      edit so_far = spent.get_or_insert((ferry.id, ferry.deck.call), 0)
      so_far += seconds
      expect farthest_inland(ferry) < 0 and so_far < 140
    }
  }
}

test "a boat on her own is on the water all the way between any two piers" {
  set_time_limit(2m)
  (from, to, model) = (each(Port.all), each(Port.all), each(Model.all))
  if Int(from) >= Int(to) { return }
  var piers = Port.all.map(port => Pier(port)), lone = Fleet(9000)
  lone.start_round(Round([from, to]), model)
  while lone.ferries[0].deck.call < 3 {
    expect farthest_inland(lone.ferries[0]) < 0
    lone.step(edit piers, 0.1)
  }
}
