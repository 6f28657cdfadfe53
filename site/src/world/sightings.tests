import shading { Vec2 }

test "no vehicle jumps or is seen twice, and none spins round as it parks or sets off" {
  var world = World(3), before = Map<Int, Pose>()
  for _ in 0..2400 {
    world.step(0.05)
    seen = of(world)
    now = Map.of(seen, it => (it.vehicle.id, it.pose))
    expect now.size == seen.size
    for id, pose in now {
      last = before.get(id) else pose
      expect (pose.at - last.at).length() < 3 and pose.heading.dot(last.heading) > 0
    }

    before = now
  }
}

// The vehicles that are on a deck, each with its length and its place in the boat's own terms.
fn standing_on(ferry: Ferry, seen: [Sighting]) -> List<(F32, Vec2)> {
  (boat, hull) = (ferry.pose(), ferry.hull())
  seen.filter_map(sighting => {
    offset = sighting.pose.at - boat.at
    at = shading.vec2(offset.dot(boat.heading), offset.dot(boat.heading.perpendicular()))
    if at.x.abs() > hull.deck_length / 2 or at.y.abs() > hull.deck_width / 2 { return none }
    (F32(sighting.vehicle.kind.meters), at)
  })
}

test "no vehicle is ever seen to drive through another on a berthed boat's deck" {
  var world = World(5, spare_coins: 640), pairs = 0
  world.start_round([:samphire, :gorse, :rowan, :harebell], :narwhal)
  for _ in 0..3000 {
    world.step(0.1)
    for ferry in world.fleet.ferries {
      if ferry.phase == :sailing { continue }
      aboard = standing_on(ferry, of(world))
      for i, (length, at) in aboard {
        for (other_length, other) in aboard[..i] {
          if (at.y - other.y).abs() > 1 { continue }
          expect (at.x - other.x).abs() > (length + other_length) / 2 - 0.1
          pairs += 1
        }
      }
    }
  }

  expect pairs > 1000
}
