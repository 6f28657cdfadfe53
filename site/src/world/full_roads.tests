// Who stays home because a road is full, or because no round can take them.
import random
import ../rules/ports { Port }
import ../rules/vehicles { Vehicle }
import ./helpers { aboard_for, jam, jams, try_trucks }
import ./world { World, send_off, step_quietly }

test "islanders stay home once their road is full, and not before" {
  var world = World(1)
  from = each(Port.rowan, Port.gorse, Port.harebell)
  road = world.pier(from).line.capacity()
  expect try_trucks(edit world, 100, from, :samphire) == road.ceil_div(11) < 100
}

test "two hopefuls wait for each island that no round leads to, and more come once one does" {
  var world = World(1)
  expect try_trucks(edit world, 5, :rowan, :thrift) == 2
  expect try_trucks(edit world, 5, :rowan, :yarrow) == 2
  world.start_round([:samphire, :thrift], :puffin)
  expect try_trucks(edit world, 3, :rowan, :thrift) == 3
  expect try_trucks(edit world, 3, :rowan, :yarrow) == 0
}

test "a vehicle that's changing boats queues even if the road is full, and pays only at the end" {
  var world = World(1)
  send_off(edit world, :gorse, Vehicle { id: -1000, kind: :bus, destination: :samphire })
  _ = try_trucks(edit world, 100, :harebell, :rowan)

  // Nobody else sets out. Round 1's boats are sold once the bus is aboard, so no truck sails.
  var was_queued = false
  for _ in 0..3000 {
    if world.fleet.ferries.any(ferry => aboard_for(ferry, :samphire).size > 0) {
      for id in 1..=2 { world.retire(id) }
    }

    step_quietly(edit world)
    pier = world.pier(:harebell)
    if pier.queue.vehicles.last()?.kind == :bus and pier.is_jammed() { was_queued = true }
  }

  expect was_queued and world.tally.arrived == 1 and world.fleet.coins == 160 + 320 + 120 + 5
}

test "a full road keeps home those who would change boats there, until it clears" {
  var world = World(1)
  jam(edit world, :harebell, :samphire)
  expect try_trucks(edit world, 1, :rowan, :samphire) == 0
  expect try_trucks(edit world, 1, :rowan, :gorse) == 1
  expect try_trucks(edit world, 1, :rowan, :harebell) == 1
  expect try_trucks(edit world, 3, :rowan, :thrift) == 2
  while not jams(world).is_empty() { step_quietly(edit world) }
  expect try_trucks(edit world, 1, :rowan, :samphire) == 1
}

test "a vehicle that's aboard Morag when Harebell's road fills still joins the back of its queue" {
  var world = World(1)
  bus = Vehicle { id: -1000, kind: :bus, destination: :samphire }
  send_off(edit world, :gorse, bus)
  while not world.fleet.ferries[0].deck.riders().any(it => it.vehicle == bus) {
    step_quietly(edit world)
  }

  // Harebell's own islanders take any room that the boats make.
  while not world.pier(:harebell).queue.vehicles.has(bus) {
    jam(edit world, :harebell, :rowan)
    step_quietly(edit world)
  }

  pier = world.pier(:harebell)
  expect pier.queue.vehicles.last() == bus
  expect pier.queue.meters() - bus.kind.meters >= pier.line.capacity()
}

test "a full road at a second change keeps someone home" {
  var world = World(1)
  world.redraw(1, [:rowan, :gorse])
  world.start_round([:gorse, :harebell], :puffin)
  jam(edit world, :harebell, :samphire)
  expect try_trucks(edit world, 1, :rowan, :samphire) == 0
  expect try_trucks(edit world, 1, :rowan, :harebell) == 1
  while world.fleet.ferries.all(ferry => aboard_for(ferry, :harebell).is_empty()) {
    step_quietly(edit world)
  }

  booked = world.fleet.ferries.flat_map(ferry => aboard_for(ferry, :harebell))
  expect booked.map(rider => rider.port) == [Port.gorse]
}

test "a full road at either of two places to change is enough, until one boat goes all the way" {
  var world = World(1)
  world.redraw(2, [:gorse, :harebell, :samphire])
  jam(edit world, each(Port.gorse, Port.harebell), :rowan)
  expect try_trucks(edit world, 1, :rowan, :samphire) == 0
  world.start_round([:rowan, :samphire], :puffin)
  expect try_trucks(edit world, 1, :rowan, :samphire) == 1
}

test "a full road where the boat only calls keeps nobody else home" {
  var world = World(1)
  jam(edit world, :gorse, :rowan)
  expect try_trucks(edit world, 1, :rowan, :samphire) == 1
}

// This goes by where the loader really sends each vehicle, and not by the rule for staying home.
test "while the rounds stay the same, nobody changes where the road was full when they set out" {
  var world = World(1, spare_coins: 1000), rng = random.new(each(0..4))
  world.start_round([:gorse, :samphire, :thrift], :otter)
  world.start_round([:thrift, :heather], :puffin)
  world.start_round([:yarrow, :heather, :harebell], :puffin)

  var jams_then = Map<Int, List<Port>>(), changes_despite_jams = Set<Int>()
  for id in 1..=3000 {
    (from, to) = (Port.all[rng.below(7)], Port.all[rng.below(7)])
    if from != to and id % 3 == 0 {
      jams_then[-id] = jams(world)
      send_off(edit world, from, Vehicle { id: -id, kind: :camper, destination: to })
    }

    step_quietly(edit world)
    for rider in world.fleet.ferries.flat_map(ferry => ferry.deck.riders()) {
      if rider.port == rider.vehicle.destination { continue }
      full = jams_then[rider.vehicle.id]
      expect not full.has(rider.port)
      if not full.is_empty() { changes_despite_jams.add(rider.vehicle.id) }
    }
  }

  expect changes_despite_jams.size > 0
}

test "one Otter to the outer islands doesn't swamp Harebell, whenever on Day 5 it's bought" {
  set_time_limit(2m)
  var world = World.under_way(1)
  hour = each(F32(0), F32(8), F32(16), F32(23))
  while world.date().day < 5 or world.date().hour < hour { world.step(0.1) }
  world.start_round([:harebell, :thrift, :heather, :yarrow], :otter)
  expect world.is_open(:yarrow) and world.fleet.routes.size == 3
  for _ in 0..20_000 {
    world.step(0.1)
    expect world.pier(:harebell).queue.meters() < 400 and not world.is_overcrowded()
  }

  expect world.date().day == 15
}
