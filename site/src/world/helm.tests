import random { Rng }
import ../chart/coast
import ../rules/models { Model }
import ../rules/rounds { Round }
import ./ferry { Ferry }
import ./fleet { Fleet }
import ./pier { Pier }
import ./world { World }

// How far a boat's deck reaches from its middle in a direction.
fn reach_of(ferry: Ferry, direction: Vec2) -> F32 {
  (heading, hull) = (ferry.pose().heading, ferry.hull())
  (
    heading.dot(direction).abs() * hull.deck_length
      + heading.perpendicular().dot(direction).abs() * hull.deck_width
  ) / 2
}

// Two rectangles overlap unless there's a gap between them along one of their sides.
fn decks_overlap(one: Ferry, other: Ferry) -> Bool {
  (a, b) = (one.pose(), other.pose())
  [a.heading, a.heading.perpendicular(), b.heading, b.heading.perpendicular()].all(
    side => (a.at - b.at).dot(side).abs() < reach_of(one, side) + reach_of(other, side)
  )
}

// For how many steps on end each pair of boats has overlapped.
pub data Overlaps { steps: Map<(Int, Int), Int> = Map() }

// Looks at the boats after a step of a tenth of a second.
pub fn Overlaps.expect_to_be_brief(edit self, ferries: [Ferry]) {
  for i, one in ferries {
    for other in ferries[..i] {
      edit steps = @steps.get_or_insert((one.id, other.id), 0)
      steps = if decks_overlap(one, other) { steps + 1 } else { 0 }
      expect steps < 100
    }
  }
}

test "three more Puffins on round 2 don't wait for a berth on top of each other" {
  var world = World(1, spare_coins: 360), overlaps = Overlaps {}
  for _ in 0..3 { world.add_boat(2, :puffin) }
  for _ in 0..6000 {
    world.step(0.1)
    overlaps.expect_to_be_brief(world.fleet.ferries)
  }
}

// A Narwhal that's third in turn for a berth, and has been pushed from her course to this place.
fn waiting_at(place: Vec2, id: Int, from: Port, to: Port) -> Ferry {
  var ferry = Ferry(id, :narwhal, 1, from, to)
  ferry.voyage = Voyage(ferry.deck, ferry.hull())
  for _ in 0..300 {
    ferry.voyage.step(0.1, if ferry.voyage.to_go() < 125 { 2 } else { 0 })
  }

  ferry.helm.sidestep = place - ferry.pose().at
  ferry
}

test "two Narwhals that have been pushed past each other off Harebell don't stay pinned there" {
  var overlaps = Overlaps {}
  var pair = [
    waiting_at(shading.vec2(24, -36), 1, :gorse, :heather),
    waiting_at(shading.vec2(48, -29), 2, :heather, :harebell),
  ]
  expect decks_overlap(pair[0], pair[1])
  for _ in 0..300 {
    for i in 0..2 {
      other = pair[1 - i].pose()
      pair[i].drift([other], 0.1)
      pair[i].keep_off_land()
    }

    overlaps.expect_to_be_brief(pair)
  }
}

// Ten boats that are all bought at once, for up to three short rounds anywhere on the chart.
fn crowded_fleet(edit rng: Rng) -> Fleet {
  var crowd = Fleet(9000), ports: List<Port> = Port.all
  for _ in 0..=rng.below(3) {
    rng.shuffle(edit ports)
    crowd.start_round(Round(ports[..2 + rng.below(2)]), Model.all[rng.below(4)])
  }

  while crowd.ferries.size < 10 { crowd.add_boat(1 + rng.below(3), Model.all[rng.below(4)]) }
  crowd
}

test "in any crowd, boats move smoothly, keep off the land, and never overlap for long" (
  seed: Int,
) {
  set_time_limit(2m)
  var rng = random.new(seed), piers = Port.all.map(port => Pier(port)), overlaps = Overlaps {}
  var crowd = crowded_fleet(edit rng)
  for _ in 0..600 {
    before = crowd.ferries.map(ferry => ferry.pose().at)
    crowd.step(edit piers, 0.1)
    overlaps.expect_to_be_brief(crowd.ferries)
    for i, ferry in crowd.ferries {
      expect (ferry.pose().at - before[i]).length() < 8
      expect islands.smooth_offshore(ferry.pose().at) > 8
    }
  }
}

test "wherever on the chart a boat is pushed, and however it's turned, it ends up on the water" (
  seed: Int,
) {
  var rng = random.new(seed), ports: List<Port> = Port.all
  for _ in 0..20 {
    rng.shuffle(edit ports)
    var ferry = Ferry(1, Model.all[rng.below(4)], 1, ports[0], ports[1])
    for _ in 0..rng.below(100) { ferry.voyage.step(0.1, 0) }
    land = islands.all_land[rng.below(islands.all_land.size)]
    ferry.helm.sidestep = land.place(F32(rng.float()), F32(rng.float()) * 2) - ferry.pose().at
    ferry.keep_off_land()

    hull = ferry.hull()
    for _ in 0..40 {
      (along, across) = (F32(rng.below(21) - 10) / 20, F32(rng.below(7) - 3) / 6)
      expect coast.drawn_inland(
        ferry.pose().place(hull.ahead + hull.length * along, hull.beam * across)
      ) < 0
    }
  }
}
