import ./world { World }

// How far a boat's deck reaches from its middle in a direction.
fn reach_of(ferry: Ferry, direction: Vec2) -> F32 {
  (heading, hull) = (ferry.pose().heading, ferry.hull())
  (
    heading.dot(direction).abs() * hull.deck_length
      + heading.perpendicular().dot(direction).abs() * hull.deck_width
  ) / 2
}

// Two rectangles overlap unless there's a gap between them along one of their sides.
fn decks_overlap(one: Ferry, other: Ferry) -> Bool {
  (a, b) = (one.pose(), other.pose())
  [a.heading, a.heading.perpendicular(), b.heading, b.heading.perpendicular()].all(
    side => (a.at - b.at).dot(side).abs() < reach_of(one, side) + reach_of(other, side)
  )
}

// For how many steps on end each pair of boats has overlapped.
type Overlaps { steps: Map<(Int, Int), Int> = Map() }

// Looks at the boats after a step of a tenth of a second.
fn Overlaps.expect_to_be_brief(edit self, ferries: [Ferry]) {
  for i, one in ferries {
    for other in ferries[..i] {
      edit steps = @steps.get_or_insert((one.id, other.id), 0)
      steps = if decks_overlap(one, other) { steps + 1 } else { 0 }
      expect steps < 100
    }
  }
}

test "three more Puffins on round 2 don't wait for a berth on top of each other" {
  var world = World(1, spare_coins: 360), overlaps = Overlaps {}
  for _ in 0..3 { world.add_boat(2, :puffin) }
  for _ in 0..6000 {
    world.step(0.1)
    overlaps.expect_to_be_brief(world.fleet.ferries)
  }
}
