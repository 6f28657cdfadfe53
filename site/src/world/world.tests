// Everyday traffic. The other tests of a whole world are in full_roads.tests, limit.tests,
// charter_terms.tests and parties.tests, which reach its private parts through the helpers here.
import random
import ./charters { offering }
import ./helpers { aboard_for, run, run_until, travelers }
import ./offer { Occasion }
import ./orders { Habits, RoundStyle, give_some_order }

pub fn set_time(edit world: World, time: F64) { world.time = time }
pub fn set_tally(edit world: World, tally: Tally) { world.tally = tally }
pub fn set_charters(edit world: World, record: Charters) { world.charters = record }
pub fn fleet_of(world: World) -> edit Fleet { world.fleet }

// Has an islander set out, unless there's a reason to stay home.
pub fn send_off(edit world: World, from: Port, vehicle: Vehicle) { world.set_out(from, vehicle) }

// A step in which only one island's vehicles move.
pub fn step_traffic(edit world: World, port: Port) { world.move_traffic(port, 0.1) }

// A step in which nobody wants to set out.
pub fn step_quietly(edit world: World) {
  world.time += 0.1
  for port in Port.all { world.move_traffic(port, 0.1) }
  world.settle_charter()
  world.fleet.step(edit world.piers, 0.1)
}

pub fn put_on_offer(edit world: World, occasion: Occasion, from: Port, to: Port) {
  world.charters = offering(world.charters, Offer { day: world.date().day, occasion, from, to })
}

fn open_after(arrivals: Int) -> Int {
  var world = World(1)
  world.tally = Tally { set_out: arrivals, arrived: arrivals }
  world.season().open_ports.size
}

test "each boat calls at its round's ports in order, and no two share a berth" {
  var world = World(1), calls = List.filled(3, List<Port>())
  for _ in 0..1500 {
    world.step(0.1)
    berthed = world.fleet.ferries.filter(ferry => ferry.phase != :sailing)
    expect Set.of(berthed.map(ferry => ferry.port())).size == berthed.size
    for ferry in berthed {
      if calls[ferry.id - 1].last() != ferry.port() { calls[ferry.id - 1].push(ferry.port()) }
    }
  }

  expect calls[0][..4] == [Port.gorse, Port.harebell, Port.rowan, Port.gorse]
  expect calls[2][..3] == [Port.samphire, Port.harebell, Port.samphire]
}

test "everyone who has set out is in exactly one place until they arrive" {
  var world = World(each(1, 2))
  for _ in 0..300 {
    run(edit world, 1)
    ids = travelers(world).map(vehicle => vehicle.id)
    expect Set.of(ids).size == ids.size == world.tally.set_out - world.tally.arrived
  }

  expect world.tally.arrived > 100
}

test "a vehicle changes boats to reach an island on another round" {
  var world = World(1)
  visitor = Vehicle { id: -1, kind: :car, destination: :samphire }
  world.set_out(:rowan, visitor)
  var seen_at = List<Port>(), booked_to = List<Port>()
  for _ in 0..200 {
    run(edit world, 1)
    for ferry in world.fleet.ferries {
      for rider in ferry.deck.riders() {
        if rider.vehicle == visitor and booked_to.last() != rider.port {
          booked_to.push(rider.port)
        }
      }
    }

    for pier in world.piers {
      is_here = pier.landing.any(trip => trip.vehicle == visitor)
      if is_here and seen_at.last() != pier.port { seen_at.push(pier.port) }
    }
  }

  expect seen_at == [Port.harebell, Port.samphire] and booked_to == seen_at
  expect not travelers(world).has(visitor)
}

test "after her round is redrawn, Morag puts those from Rowan for Gorse ashore at Gorse" {
  var world = World.under_way(1)
  world.start_round([:rowan, :harebell], :puffin)
  world.redraw(1, [:gorse, :harebell])
  run_until(edit world, it => it.fleet.ferries[0].deck.port() == :rowan)
  from_before = aboard_for(world.fleet.ferries[0], :gorse)
  run_until(edit world, it => it.fleet.ferries[0].phase == :loading)
  from_rowan = aboard_for(world.fleet.ferries[0], :gorse).filter(it => not from_before.has(it))
  run_until(edit world, it => it.fleet.ferries[0].deck.port() == :gorse)
  expect aboard_for(world.fleet.ferries[0], :gorse).size == 0
  expect from_rowan.map(rider => rider.port) == List.filled(5, Port.gorse)
}

test "whatever the player orders, nobody is lost, and every boat can still be emptied and sold" (
  seed: Int,
) {
  var world = World(4), rng = random.new(seed)
  world.tally = Tally { set_out: 600, arrived: 600 }
  world.fleet.earn(2000)
  style = RoundStyle { sizes: [2, 3, 4, 5, 6, 7] }
  habits = Habits { rounds: [1, 2, 3, 4], boats: [1, 2, 3, 4], style }
  for _ in 0..rng.below(9) {
    run(edit world, 9)
    if rng.chance(0.8) { give_some_order(edit world.fleet, edit rng, habits) }
  }

  for id in 1..20 { world.retire(id) }
  for _ in 0..400 {
    if not world.fleet.ferries.is_empty() { run(edit world, 1) }
  }

  expect world.fleet.ferries.is_empty()
  expect travelers(world).size == world.tally.traveling()
}

test "an outer island has no traffic until its pier opens, and then only a few hopefuls" {
  var world = World.under_way(1)
  expect not world.is_open(:thrift)
  expect travelers(world).all(vehicle => vehicle.destination != :thrift)
  run(edit world, 150)
  expect world.is_open(:thrift) and not world.is_open(:heather)
  expect world.pier(:thrift).queue.vehicles.size == 8
}

test "from the second day on, one open island has a fair, all day long" {
  var world = World(1), hosts = Set<Port>()
  for second in 0..395 {
    run(edit world, 1)
    season = world.season()
    expect (season.fair is not none) == (237 <= second < 362)
    if season.fair is some(port) { hosts.add(port) }
  }

  expect hosts.size == 1 and Port.all.all(port => world.is_open(port) or not hosts.has(port))
}

expect [0, 59, 60, 239, 240, 519, 520].map(open_after) == [4, 4, 5, 5, 6, 6, 7]

// These figures were taken before there were charters.
test "a game in which no offer is accepted goes just as it did without them" {
  var world = World.under_way(1)
  expect world.charters.offer()?.day == 1
  run(edit world, 800)
  expect world.charters.offer()?.day == 5
  expect world.tally == Tally { set_out: 680, arrived: 593, stayed_home: 597 }
  expect (world.fleet.coins, world.demand.next_id, world.host) == (1775, 1278, some(Port.gorse))
  expect world.piers.map(pier => pier.queue.meters()) == [44, 35, 50, 42, 73, 62, 57]
}
