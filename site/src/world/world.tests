test "each boat calls at its round's ports in order, and no two share a berth" {
  var world = World(1), calls = List.filled(3, List<Port>())
  for _ in 0..1500 {
    world.step(0.1)
    berthed = world.ferries.filter(ferry => ferry.phase != :sailing)
    expect Set.of(berthed.map(ferry => ferry.port())).size == berthed.size
    for ferry in berthed {
      if calls[ferry.id - 1].last() != ferry.port() { calls[ferry.id - 1].push(ferry.port()) }
    }
  }

  expect calls[0][..4] == [Port.rowan, Port.gorse, Port.harebell, Port.rowan]
  expect calls[2][..3] == [Port.samphire, Port.harebell, Port.samphire]
}
