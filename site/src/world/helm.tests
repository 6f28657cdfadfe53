// How boats move. Some of these go by the hull that's drawn, and not by its measurements.
import random { Rng }
import ../chart/coast
import ../chart/path { Path }
import ../paint/boats
import ../paint/shapes { Shapes }
import ../rules/models { Model }
import ../rules/rounds { Round }
import ./ferry { Ferry }
import ./fleet { Fleet }
import ./orders { Habits, RoundStyle, give_some_order, random_model, random_round }
import ./pier { Pier }
import ./world { World }

// How far a boat's deck reaches from its middle in a direction.
fn reach_of(ferry: Ferry, direction: Vec2) -> F32 {
  (heading, hull) = (ferry.pose().heading, ferry.hull())
  (
    heading.dot(direction).abs() * hull.deck_length
      + heading.perpendicular().dot(direction).abs() * hull.deck_width
  ) / 2
}

// Two rectangles overlap unless there's a gap between them along one of their sides.
fn decks_overlap(one: Ferry, other: Ferry) -> Bool {
  (a, b) = (one.pose(), other.pose())
  [a.heading, a.heading.perpendicular(), b.heading, b.heading.perpendicular()].all(
    side => (a.at - b.at).dot(side).abs() < reach_of(one, side) + reach_of(other, side)
  )
}

// For how many steps on end each pair of boats has overlapped.
data Overlaps { steps: Map<(Int, Int), Int> = Map() }

// Looks at the boats after a step of a tenth of a second.
fn Overlaps.expect_to_be_brief(edit self, ferries: [Ferry]) {
  for i, one in ferries {
    for other in ferries[..i] {
      edit steps = @steps.get_or_insert((one.id, other.id), 0)
      steps = if decks_overlap(one, other) { steps + 1 } else { 0 }
      expect steps < 100
    }
  }
}

// How far inland the worst place is, around the box in which a boat's hull is drawn.
fn farthest_inland(ferry: Ferry) -> F32 {
  var sketch = Shapes()
  boats.add(edit sketch, ferry)
  hull = sketch.first_where(shape => shape.softness == 0) else panic("a boat has a hull")
  corners = [(F32(1), F32(1)), (1, -1), (-1, -1), (-1, 1), (1, 1)].map(((ahead, right)) => {
    hull.pose.place(ahead * hull.size.x / 2, right * hull.size.y / 2)
  })

  // Far from the land, it's safe to look less often.
  var rim = Path.new(corners), along: F32 = 0, farthest: F32 = -999
  while along < rim.length() {
    inland = coast.drawn_inland(rim.place_at(along))
    farthest = max(farthest, inland)
    along += max(inland / -3, 0.5)
  }

  farthest
}

fn run_afloat(edit world: World, steps: Int, seconds: F32) {
  var overlaps = Overlaps {}
  for _ in 0..steps {
    world.step(seconds)
    overlaps.expect_to_be_brief(world.fleet.ferries)
    for ferry in world.fleet.ferries { expect farthest_inland(ferry) < 0 }
  }
}

// A Narwhal that's third in turn for a berth, and has been pushed from her course to this place.
fn waiting_at(place: Vec2, id: Int, from: Port, to: Port) -> Ferry {
  var ferry = Ferry(id, :narwhal, 1, from, to)
  ferry.voyage = Voyage(ferry.deck, ferry.hull())
  for _ in 0..300 {
    ferry.voyage.step(0.1, if ferry.voyage.to_go() < 125 { 2 } else { 0 })
  }

  ferry.helm.sidestep = place - ferry.pose().at
  ferry
}

// Ten boats that are all bought at once, for up to three short rounds anywhere on the chart.
fn crowded_fleet(edit rng: Rng) -> Fleet {
  var crowd = Fleet(9000)
  for _ in 0..=rng.below(3) {
    crowd.start_round(random_round(edit rng, RoundStyle { sizes: [2, 3] }), random_model(edit rng))
  }

  while crowd.ferries.size < 10 { crowd.add_boat(1 + rng.below(3), random_model(edit rng)) }
  crowd
}

// A boat is bought if there's room, and otherwise one is sold or a round is redrawn.
fn crowding(crowd: Fleet) -> Habits {
  working = crowd.ferries.filter(ferry => ferry.route is not none)
  any_order = Habits { rounds: working.filter_map(it => it.route), boats: working.map(it => it.id) }
  if crowd.ferries.size < 10 {
    Habits { ..any_order, adds: 2, redraws: 0, sales: 0 }
  } else {
    Habits { ..any_order, starts: 0, adds: 0, redraws: 2 }
  }
}

test "three more Puffins on round 2 don't wait for a berth on top of each other" {
  var world = World(1, spare_coins: 360), overlaps = Overlaps {}
  for _ in 0..3 { world.add_boat(2, :puffin) }
  for _ in 0..6000 {
    world.step(0.1)
    overlaps.expect_to_be_brief(world.fleet.ferries)
  }
}

test "two Narwhals that have been pushed past each other off Harebell don't stay pinned there" {
  var overlaps = Overlaps {}
  var pair = [
    waiting_at(shading.vec2(24, -36), 1, :gorse, :heather),
    waiting_at(shading.vec2(48, -29), 2, :heather, :harebell),
  ]
  expect decks_overlap(pair[0], pair[1])
  for _ in 0..300 {
    for i in 0..2 {
      other = pair[1 - i].pose()
      pair[i].drift([other], 0.1)
      pair[i].keep_off_land()
    }

    overlaps.expect_to_be_brief(pair)
  }
}

test "in any crowd, boats move smoothly, keep off the land, and never overlap for long" (
  seed: Int,
) {
  set_time_limit(2m)
  var rng = random.new(seed), piers = Port.all.map(port => Pier(port)), overlaps = Overlaps {}
  var crowd = crowded_fleet(edit rng)
  for _ in 0..600 {
    before = crowd.ferries.map(ferry => ferry.pose().at)
    crowd.step(edit piers, 0.1)
    overlaps.expect_to_be_brief(crowd.ferries)
    for i, ferry in crowd.ferries {
      expect (ferry.pose().at - before[i]).length() < 8
      expect islands.smooth_offshore(ferry.pose().at) > 8
    }
  }
}

test "wherever on the chart a boat is pushed, and however it's turned, it ends up on the water" (
  seed: Int,
) {
  var rng = random.new(seed), ports: List<Port> = Port.all
  for _ in 0..20 {
    rng.shuffle(edit ports)
    var ferry = Ferry(1, random_model(edit rng), 1, ports[0], ports[1])
    for _ in 0..rng.below(100) { ferry.voyage.step(0.1, 0) }
    land = islands.all_land[rng.below(islands.all_land.size)]
    ferry.helm.sidestep = land.place(F32(rng.float()), F32(rng.float()) * 2) - ferry.pose().at
    ferry.keep_off_land()

    hull = ferry.hull()
    for _ in 0..40 {
      (along, across) = (F32(rng.below(21) - 10) / 20, F32(rng.below(7) - 3) / 6)
      expect coast.drawn_inland(
        ferry.pose().place(hull.ahead + hull.length * along, hull.beam * across)
      ) < 0
    }
  }
}

// These are the steps of fast forward, at four frames a second.
test "seven Selkies that are added to round 2 at noon on Day 7 stay on the water for two days" {
  set_time_limit(5m)
  var world = World.under_way(1)
  for _ in 0..1637 * 8 { world.step(0.09375) }
  expect world.date().day == 7 and 12 <= world.date().hour < 13 and world.fleet.coins == 2373
  for _ in 0..7 { world.add_boat(2, :selkie) }
  expect world.fleet.ferries.size == 10
  run_afloat(edit world, 4267, 0.09375)
}

test "a Narwhal on Gorse, Samphire stays on the water for three days, whenever on Day 2 she's bought" {
  set_time_limit(5m)
  hour = F32(each(0..8) * 3)
  var world = World(1, spare_coins: 480)
  while world.date().day < 2 or world.date().hour < hour { world.step(0.1) }
  world.start_round([:gorse, :samphire], :narwhal)
  expect world.fleet.ferries.size == 4
  run_afloat(edit world, 6000, 0.1)
}

test "whatever the player orders, every hull is on the water, and every boat makes her calls" (
  seed: Int,
) {
  set_time_limit(2m)
  var rng = random.new(seed), piers = Port.all.map(port => Pier(port)), crowd = Fleet(9000)
  crowd.start_round(random_round(edit rng), random_model(edit rng))
  while crowd.ferries.size < 10 { give_some_order(edit crowd, edit rng, crowding(crowd)) }

  // For each call of each boat, this has the seconds that she has spent on it. She may have a long
  // crossing, and then find nine boats ahead of her, which take over ten seconds each.
  var spent = Map<(Int, Int), F32>(), overlaps = Overlaps {}
  for tick in 1..=2200 {
    seconds = [F32(0.1), 0.1, 0.1, 0.016][rng.below(4)]
    crowd.step(edit piers, seconds)
    if seconds == 0.1 { overlaps.expect_to_be_brief(crowd.ferries) }
    if tick % 150 == 0 { give_some_order(edit crowd, edit rng, crowding(crowd)) }
    for ferry in crowd.ferries {
      edit so_far = spent.get_or_insert((ferry.id, ferry.deck.call), 0)
      so_far += seconds
      expect farthest_inland(ferry) < 0 and so_far < 140
    }
  }
}

test "a boat on her own is on the water all the way between any two piers" {
  set_time_limit(2m)
  (from, to, model) = (each(Port.all), each(Port.all), each(Model.all))
  if Int(from) >= Int(to) { return }
  var piers = Port.all.map(port => Pier(port)), lone = Fleet(9000)
  lone.start_round(Round([from, to]), model)
  while lone.ferries[0].deck.call < 3 {
    expect farthest_inland(lone.ferries[0]) < 0
    lone.step(edit piers, 0.1)
  }
}
