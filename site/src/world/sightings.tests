import shading { Vec2 }
import ../rules/models

test "no vehicle jumps or is seen twice, and none spins round as it parks or sets off" {
  expect_to_move_smoothly(World(3), 2400)
}

test "that's so too if a party is waved up, whether before, as or after its boat comes in" {
  set_time_limit(2m)
  var world = World.under_way(1)
  for _ in 0..each(0..12) * 20 { world.step(0.1) }
  expect world.accept_charter()
  expect_to_move_smoothly(world, 600)
}

fn expect_to_move_smoothly(take world: World, steps: Int) {
  var before = Map<Int, Pose>()
  for _ in 0..steps {
    world.step(0.05)
    seen = of(world)
    now = Map.of(seen, it => (it.vehicle.id, it.pose))
    expect now.size == seen.size
    for id, pose in now {
      last = before.get(id) else pose
      expect (pose.at - last.at).length() < 3 and pose.heading.dot(last.heading) > 0
    }

    before = now
  }
}

// The vehicles that are on a deck, each with its length and its place in the boat's own terms.
fn standing_on(ferry: Ferry, seen: [Sighting]) -> List<(F32, Vec2)> {
  (boat, hull) = (ferry.pose(), ferry.hull())
  seen.filter_map(sighting => {
    offset = sighting.pose.at - boat.at
    at = shading.vec2(offset.dot(boat.heading), offset.dot(boat.heading.perpendicular()))
    if at.x.abs() > hull.deck_length / 2 or at.y.abs() > hull.deck_width / 2 { return none }
    (F32(sighting.vehicle.kind.meters), at)
  })
}

test "no vehicle is ever seen to drive through another on a berthed boat's deck" {
  var world = World(5, spare_coins: 640), pairs = 0
  world.start_round([:samphire, :gorse, :rowan, :harebell], :narwhal)
  for _ in 0..3000 {
    world.step(0.1)
    for ferry in world.fleet.ferries {
      if ferry.phase == :sailing { continue }
      aboard = standing_on(ferry, of(world))
      for i, (length, at) in aboard {
        for (other_length, other) in aboard[..i] {
          if (at.y - other.y).abs() > 1 { continue }
          expect (at.x - other.x).abs() > (length + other_length) / 2 - 0.1
          pairs += 1
        }
      }
    }
  }

  expect pairs > 1000
}

test "those who were left behind wear the loader's reason, and nobody else wears one" {
  var world = World(1), worn = Set<Text>()
  for _ in 0..300 {
    for _ in 0..10 { world.step(0.1) }
    lines = world.piers.flat_map(pier => pier.line.waiting)
    expect lines.filter(it => it.was_left()).map(it => it.vehicle)
      == world.piers.flat_map(pier => pier.queue.left_behind)
    for seen in of(world) {
      verdict = lines.first_where(it => it.vehicle == seen.vehicle)?.verdict
      expect seen.refusal == if verdict is some(:refused(given)) { some(given) } else { none }
      if seen.refusal is some(reason) {
        worn.add(if reason == :no_room { "bar" } else { "cross" })
      }
    }
  }

  expect worn.size == 2
}

test "no vehicle is drawn beyond either end of the lane that's painted on its boat" {
  var world = World(2, spare_coins: 480), full_lanes = 0
  world.start_round([:samphire, :gorse, :rowan, :harebell], :narwhal)
  for _ in 0..2000 {
    world.step(0.1)
    for ferry in world.fleet.ferries {
      (hull, lengths) = (ferry.hull(), models.lane_lengths(ferry.model))
      for spot in stowage.spots(ferry) {
        lane = ferry.deck.lanes.find_where(it => it.riders.has(spot.rider)) else panic("not aboard")
        (middle, half) = (spot.ahead + hull.deck_length / 2, F32(spot.rider.meters()) / 2)
        expect spot.right == hull.lane_offset(lane)
        expect middle - half > -0.01 and middle + half < F32(lengths[lane]) + 0.01
        if ferry.deck.lanes[lane].free_meters() == 0 { full_lanes += 1 }
      }
    }
  }

  expect full_lanes > 0
}

test "a party's vehicles are marked wherever they're seen, and only until its time is up" {
  var world = World(1), marked = Set<Int>(), seen_after = Set<Int>()
  world.redraw(1, [:harebell, :gorse])
  world.start_round([:gorse, :thrift, :samphire, :rowan], :puffin)
  expect world.accept_charter()
  party = world.charters.party()
  for _ in 0..1500 {
    world.step(0.1)
    for seen in of(world) {
      expect seen.is_in_party == (party.has(seen.vehicle) and world.time <= 100)
      if seen.is_in_party { marked.add(seen.vehicle.id) }
      if party.has(seen.vehicle) and world.time > 100 { seen_after.add(seen.vehicle.id) }
    }
  }

  expect marked.size == 4 == seen_after.size
}
