import random
import shading { Vec2 }
import ../chart/islands
import ../rules/lane { Rider }
import ../rules/loader { Verdict }
import ../rules/vehicles { Kind }
import ./charters { offering, time_at, with_record }
import ./ferry { Ferry }
import ./offer { Party }
import ./orders { Habits, RoundStyle, give_some_order }
import ./sightings { Sighting }

test "each boat calls at its round's ports in order, and no two share a berth" {
  var world = World(1), calls = List.filled(3, List<Port>())
  for _ in 0..1500 {
    world.step(0.1)
    berthed = world.fleet.ferries.filter(ferry => ferry.phase != :sailing)
    expect Set.of(berthed.map(ferry => ferry.port())).size == berthed.size
    for ferry in berthed {
      if calls[ferry.id - 1].last() != ferry.port() { calls[ferry.id - 1].push(ferry.port()) }
    }
  }

  expect calls[0][..4] == [Port.gorse, Port.harebell, Port.rowan, Port.gorse]
  expect calls[2][..3] == [Port.samphire, Port.harebell, Port.samphire]
}

fn run(edit world: World, seconds: Int) {
  for _ in 0..seconds * 10 { world.step(0.1) }
}

fn travelers(world: World) -> List<Vehicle> {
  world.piers.flat_map(pier => pier.queue.vehicles + pier.landing.map(trip => trip.vehicle))
    + world.piers.flat_map(pier => pier.in_village)
    + world.fleet.ferries.flat_map(ferry => ferry.deck.riders().map(rider => rider.vehicle))
}

test "everyone who has set out is in exactly one place until they arrive" {
  var world = World(each(1, 2))
  for _ in 0..300 {
    run(edit world, 1)
    ids = travelers(world).map(vehicle => vehicle.id)
    expect Set.of(ids).size == ids.size == world.tally.set_out - world.tally.arrived
  }

  expect world.tally.arrived > 100
}

test "a vehicle changes boats to reach an island on another round" {
  var world = World(1)
  visitor = Vehicle { id: -1, kind: :car, destination: :samphire }
  world.set_out(:rowan, visitor)
  var seen_at = List<Port>(), booked_to = List<Port>()
  for _ in 0..200 {
    run(edit world, 1)
    for ferry in world.fleet.ferries {
      for rider in ferry.deck.riders() {
        if rider.vehicle == visitor and booked_to.last() != rider.port {
          booked_to.push(rider.port)
        }
      }
    }

    for pier in world.piers {
      is_here = pier.landing.any(trip => trip.vehicle == visitor)
      if is_here and seen_at.last() != pier.port { seen_at.push(pier.port) }
    }
  }

  expect seen_at == [Port.harebell, Port.samphire] and booked_to == seen_at
  expect not travelers(world).has(visitor)
}

fn run_until(edit world: World, is_done: fn(World) -> Bool) {
  for _ in 0..3000 {
    if is_done(world) { return }
    world.step(0.1)
  }

  panic("it didn't happen in five minutes")
}

fn aboard_for(ferry: Ferry, destination: Port) -> List<Rider> {
  ferry.deck.riders().filter(rider => rider.vehicle.destination == destination)
}

test "after her round is redrawn, Morag puts those from Rowan for Gorse ashore at Gorse" {
  var world = World.under_way(1)
  world.start_round([:rowan, :harebell], :puffin)
  world.redraw(1, [:gorse, :harebell])
  run_until(edit world, it => it.fleet.ferries[0].deck.port() == :rowan)
  from_before = aboard_for(world.fleet.ferries[0], :gorse)
  run_until(edit world, it => it.fleet.ferries[0].phase == :loading)
  from_rowan = aboard_for(world.fleet.ferries[0], :gorse).filter(it => not from_before.has(it))
  run_until(edit world, it => it.fleet.ferries[0].deck.port() == :gorse)
  expect aboard_for(world.fleet.ferries[0], :gorse).size == 0
  expect from_rowan.map(rider => rider.port) == List.filled(5, Port.gorse)
}

test "whatever the player orders, nobody is lost, and every boat can still be emptied and sold" (
  seed: Int,
) {
  var world = World(4), rng = random.new(seed)
  world.tally = Tally { set_out: 600, arrived: 600 }
  world.fleet.earn(2000)
  style = RoundStyle { sizes: [2, 3, 4, 5, 6, 7] }
  habits = Habits { rounds: [1, 2, 3, 4], boats: [1, 2, 3, 4], style }
  for _ in 0..rng.below(9) {
    run(edit world, 9)
    if rng.chance(0.8) { give_some_order(edit world.fleet, edit rng, habits) }
  }

  for id in 1..20 { world.retire(id) }
  for _ in 0..400 {
    if not world.fleet.ferries.is_empty() { run(edit world, 1) }
  }

  expect world.fleet.ferries.is_empty()
  expect travelers(world).size == world.tally.traveling()
}

test "an outer island has no traffic until its pier opens, and then only a few hopefuls" {
  var world = World.under_way(1)
  expect not world.is_open(:thrift)
  expect travelers(world).all(vehicle => vehicle.destination != :thrift)
  run(edit world, 150)
  expect world.is_open(:thrift) and not world.is_open(:heather)
  expect world.pier(:thrift).queue.vehicles.size == 8
}

test "from the second day on, one open island has a fair, all day long" {
  var world = World(1), hosts = Set<Port>()
  for second in 0..395 {
    run(edit world, 1)
    season = world.season()
    expect (season.fair is not none) == (237 <= second < 362)
    if season.fair is some(port) { hosts.add(port) }
  }

  expect hosts.size == 1 and Port.all.all(port => world.is_open(port) or not hosts.has(port))
}

// Has this many trucks try to set out, and returns how many did.
fn try_trucks(edit world: World, count: Int, from: Port, to: Port) -> Int {
  before = world.tally
  for k in 0..count {
    id = -1 - k - before.set_out - before.stayed_home
    world.set_out(from, Vehicle { id, kind: :truck, destination: to })
  }

  gone = world.tally.set_out - before.set_out
  expect world.tally.stayed_home - before.stayed_home == count - gone
  gone
}

test "islanders stay home once their road is full, and not before" {
  var world = World(1)
  from = each(Port.rowan, Port.gorse, Port.harebell)
  road = world.pier(from).line.capacity()
  expect try_trucks(edit world, 100, from, :samphire) == road.ceil_div(11) < 100
}

test "islanders stay home while 400 vehicles are traveling" {
  var world = World(1)
  world.tally = Tally { set_out: 1398, arrived: 1000 }
  expect try_trucks(edit world, 5, :rowan, :gorse) == 2
}

test "two hopefuls wait for each island that no round leads to, and more come once one does" {
  var world = World(1)
  expect try_trucks(edit world, 5, :rowan, :thrift) == 2
  expect try_trucks(edit world, 5, :rowan, :yarrow) == 2
  world.start_round([:samphire, :thrift], :puffin)
  expect try_trucks(edit world, 3, :rowan, :thrift) == 3
  expect try_trucks(edit world, 3, :rowan, :yarrow) == 0
}

// A step in which nobody wants to set out.
fn step_quietly(edit world: World) {
  world.time += 0.1
  for port in Port.all { world.move_traffic(port, 0.1) }
  world.settle_charter()
  world.fleet.step(edit world.piers, 0.1)
}

test "a vehicle that's changing boats queues even if the road is full, and pays only at the end" {
  var world = World(1)
  world.set_out(:gorse, Vehicle { id: -1000, kind: :bus, destination: :samphire })
  _ = try_trucks(edit world, 100, :harebell, :rowan)

  // Nobody else sets out. Round 1's boats are sold once the bus is aboard, so no truck sails.
  var was_queued = false
  for _ in 0..3000 {
    if world.fleet.ferries.any(ferry => aboard_for(ferry, :samphire).size > 0) {
      for id in 1..=2 { world.retire(id) }
    }

    step_quietly(edit world)
    pier = world.pier(:harebell)
    if pier.queue.vehicles.last()?.kind == :bus and pier.is_jammed() { was_queued = true }
  }

  expect was_queued and world.tally.arrived == 1 and world.fleet.coins == 160 + 320 + 120 + 5
}

fn jams(world: World) -> List<Port> { Port.all.filter(port => world.pier(port).is_jammed()) }

// Fills one pier's road with trucks for a neighbor, when no other road is full.
fn jam(edit world: World, port: Port, to: Port) {
  _ = try_trucks(edit world, 100, port, to)
  expect jams(world) == [port]
}

test "a full road keeps home those who would change boats there, until it clears" {
  var world = World(1)
  jam(edit world, :harebell, :samphire)
  expect try_trucks(edit world, 1, :rowan, :samphire) == 0
  expect try_trucks(edit world, 1, :rowan, :gorse) == 1
  expect try_trucks(edit world, 1, :rowan, :harebell) == 1
  expect try_trucks(edit world, 3, :rowan, :thrift) == 2
  while not jams(world).is_empty() { step_quietly(edit world) }
  expect try_trucks(edit world, 1, :rowan, :samphire) == 1
}

test "a vehicle that's aboard Morag when Harebell's road fills still joins the back of its queue" {
  var world = World(1)
  bus = Vehicle { id: -1000, kind: :bus, destination: :samphire }
  world.set_out(:gorse, bus)
  while not world.fleet.ferries[0].deck.riders().any(it => it.vehicle == bus) {
    step_quietly(edit world)
  }

  // Harebell's own islanders take any room that the boats make.
  while not world.pier(:harebell).queue.vehicles.has(bus) {
    jam(edit world, :harebell, :rowan)
    step_quietly(edit world)
  }

  pier = world.pier(:harebell)
  expect pier.queue.vehicles.last() == bus
  expect pier.queue.meters() - bus.kind.meters >= pier.line.capacity()
}

test "a full road at a second change keeps someone home" {
  var world = World(1)
  world.redraw(1, [:rowan, :gorse])
  world.start_round([:gorse, :harebell], :puffin)
  jam(edit world, :harebell, :samphire)
  expect try_trucks(edit world, 1, :rowan, :samphire) == 0
  expect try_trucks(edit world, 1, :rowan, :harebell) == 1
  while world.fleet.ferries.all(ferry => aboard_for(ferry, :harebell).is_empty()) {
    step_quietly(edit world)
  }

  booked = world.fleet.ferries.flat_map(ferry => aboard_for(ferry, :harebell))
  expect booked.map(rider => rider.port) == [Port.gorse]
}

test "a full road at either of two places to change is enough, until one boat goes all the way" {
  var world = World(1)
  world.redraw(2, [:gorse, :harebell, :samphire])
  jam(edit world, each(Port.gorse, Port.harebell), :rowan)
  expect try_trucks(edit world, 1, :rowan, :samphire) == 0
  world.start_round([:rowan, :samphire], :puffin)
  expect try_trucks(edit world, 1, :rowan, :samphire) == 1
}

test "a full road where the boat only calls keeps nobody else home" {
  var world = World(1)
  jam(edit world, :gorse, :rowan)
  expect try_trucks(edit world, 1, :rowan, :samphire) == 1
}

// This goes by where the loader really sends each vehicle, and not by the rule for staying home.
test "while the rounds stay the same, nobody changes where the road was full when they set out" {
  var world = World(1, spare_coins: 1000), rng = random.new(each(0..4))
  world.start_round([:gorse, :samphire, :thrift], :otter)
  world.start_round([:thrift, :heather], :puffin)
  world.start_round([:yarrow, :heather, :harebell], :puffin)

  var jams_then = Map<Int, List<Port>>(), changes_despite_jams = Set<Int>()
  for id in 1..=3000 {
    (from, to) = (Port.all[rng.below(7)], Port.all[rng.below(7)])
    if from != to and id % 3 == 0 {
      jams_then[-id] = jams(world)
      world.set_out(from, Vehicle { id: -id, kind: :camper, destination: to })
    }

    step_quietly(edit world)
    for rider in world.fleet.ferries.flat_map(ferry => ferry.deck.riders()) {
      if rider.port == rider.vehicle.destination { continue }
      full = jams_then[rider.vehicle.id]
      expect not full.has(rider.port)
      if not full.is_empty() { changes_despite_jams.add(rider.vehicle.id) }
    }
  }

  expect changes_despite_jams.size > 0
}

test "one Otter to the outer islands doesn't swamp Harebell, whenever on Day 5 it's bought" {
  set_time_limit(2m)
  var world = World.under_way(1)
  hour = each(F32(0), F32(8), F32(16), F32(23))
  while world.date().day < 5 or world.date().hour < hour { world.step(0.1) }
  world.start_round([:harebell, :thrift, :heather, :yarrow], :otter)
  expect world.is_open(:yarrow) and world.fleet.routes.size == 3
  for _ in 0..20_000 {
    world.step(0.1)
    expect world.pier(:harebell).queue.meters() < 400 and not world.is_overcrowded()
  }

  expect world.date().day == 15
}

// A world in which 400 are traveling, though no road is full.
fn at_the_limit() -> World {
  var world = World(1)
  world.tally = Tally { set_out: 398 }
  expect try_trucks(edit world, 2, :rowan, :thrift) == 2
  world
}

test "the limit is reported from when it keeps someone home until ten seconds after" {
  var world = at_the_limit()
  expect not world.is_overcrowded()
  expect try_trucks(edit world, 1, :rowan, :gorse) == 0 and world.is_overcrowded()
  world.tally.arrived += 50
  run(edit world, 9)
  expect world.is_overcrowded() and world.tally.set_out > 400
  run(edit world, 2)
  expect not world.is_overcrowded()
}

test "each islander whom the limit keeps home starts the ten seconds again" {
  var world = at_the_limit()
  for _ in 0..3 {
    expect try_trucks(edit world, 1, :rowan, :gorse) == 0
    world.time += 9.9
    expect world.is_overcrowded()
  }

  world.time += 0.2
  expect not world.is_overcrowded()
}

test "the limit isn't blamed for someone who would have stayed home anyway" {
  var world = at_the_limit()
  world.tally.arrived += 50
  jam(edit world, :harebell, :samphire)
  world.tally.arrived = world.tally.set_out - 400
  (from, to) =
    each((Port.harebell, Port.rowan), (Port.rowan, Port.samphire), (Port.rowan, Port.thrift))
  expect try_trucks(edit world, 1, from, to) == 0 and not world.is_overcrowded()
}

fn open_after(arrivals: Int) -> Int {
  var world = World(1)
  world.tally = Tally { set_out: arrivals, arrived: arrivals }
  world.season().open_ports.size
}

expect [0, 59, 60, 239, 240, 519, 520].map(open_after) == [4, 4, 5, 5, 6, 6, 7]

// These figures were taken before there were charters.
test "a game in which no offer is accepted goes just as it did without them" {
  var world = World.under_way(1)
  expect world.charters.offer()?.day == 1
  run(edit world, 800)
  expect world.charters.offer()?.day == 5
  expect world.tally == Tally { set_out: 680, arrived: 593, stayed_home: 597 }
  expect (world.fleet.coins, world.demand.next_id, world.host) == (1775, 1278, some(Port.gorse))
  expect world.piers.map(pier => pier.queue.meters()) == [44, 35, 50, 42, 73, 62, 57]
}

test "the opening wedding, accepted at once, is first in the queue, sails on Morag and brings 91 coins" {
  var world = World.under_way(1), boats = Set<Int>()
  passed = copy world.pier(:harebell).queue.vehicles
  expect world.accept_charter() and not world.accept_charter()
  party = world.charters.party()
  expect party.map(it => (it.kind, it.destination))
    == [(:bus, :rowan), (:car, :rowan), (:car, :rowan), (:car, :rowan)]
  expect world.pier(:harebell).queue.vehicles == party + passed and passed.size == 7

  var earned = 0
  while world.charters.outcomes.is_empty() {
    (before, coins) = (travelers(world), world.fleet.coins)
    world.step(0.1)
    after = travelers(world)
    others = before.filter(it => not after.has(it) and not party.has(it))
    earned += world.fleet.coins - coins - others.sum(it => it.kind.fare)
    for ferry in world.fleet.ferries {
      if ferry.deck.riders().any(rider => party.has(rider.vehicle)) { boats.add(ferry.id) }
    }
  }

  expect boats == Set.of([1])
  expect (earned, world.charters.kept(), world.charters.missed()) == (91, 1, 0)
}

fn put_on_offer(edit world: World, party: Party, from: Port, to: Port) {
  world.charters = offering(world.charters, Offer { day: world.date().day, party, from, to })
}

fn hours_since(world: World, then: F64) -> F64 { (world.time - then) / 200 * 24 }

test "an Otter leaves a road gang until its time is up, and then takes it singly, for no fee" {
  var world = World(1)
  put_on_offer(edit world, :road_gang, :samphire, :harebell)
  expect world.accept_charter()
  gang = world.charters.party()
  while world.charters.missed() == 0 {
    expect world.pier(:samphire).queue.vehicles == gang
    step_quietly(edit world)
  }

  expect 12 < hours_since(world, 0) < 12.02 and world.charters.party().is_empty()
  expect world.pier(:samphire).line.waiting.map(it => it.verdict)
    == List.filled(4, some(Verdict.no_room))
  while world.pier(:samphire).queue.vehicles == gang { step_quietly(edit world) }
  expect world.pier(:samphire).queue.vehicles == gang[3..]
  while world.tally.arrived < 4 { step_quietly(edit world) }
  expect (world.fleet.coins, world.charters.kept(), world.charters.missed()) == (160 + 24, 0, 1)
}

// A wedding from Rowan to Samphire, whose first vehicle has just reached Harebell's village.
fn with_a_wedding_changing_boats() -> World {
  var world = World(1)
  put_on_offer(edit world, :wedding, :rowan, :samphire)
  expect world.accept_charter()
  while world.pier(:harebell).in_village.is_empty() { step_quietly(edit world) }
  expect world.pier(:harebell).in_village.size == 1
  world
}

test "an islander who sets out while a party gathers is behind it all, even on a full road" {
  var world = with_a_wedding_changing_boats()
  expect try_trucks(edit world, 1, :harebell, :samphire) == 1
  if each(false, true) { jam(edit world, :harebell, :samphire) }
  passed = copy world.pier(:harebell).queue.vehicles
  while not world.pier(:harebell).in_village.is_empty() {
    expect world.pier(:harebell).queue.vehicles == passed
    step_quietly(edit world)
  }

  expect world.pier(:harebell).queue.vehicles == world.charters.party() + passed
}

test "if time runs out while a party gathers, each joins the queue without waiting for the rest" {
  var world = with_a_wedding_changing_boats(), sizes = Set<Int>()
  first = copy world.pier(:harebell).in_village
  world.time = 100
  step_quietly(edit world)
  expect world.charters.missed() == 1 and world.pier(:harebell).queue.vehicles == first
  while world.tally.arrived < 4 {
    sizes.add(world.pier(:harebell).queue.vehicles.size)
    step_quietly(edit world)
  }

  expect sizes.size == 5 and world.fleet.coins == 160 + 11
}

// Has this many islanders set out, and returns their vehicles.
fn send(edit world: World, count: Int, kind: Kind, from: Port, to: Port) -> List<Vehicle> {
  sent =
    List.filled_by(count, k => Vehicle { id: -1 - k - world.tally.set_out, kind, destination: to })
  for vehicle in sent { world.set_out(from, vehicle) }
  sent
}

fn accept(edit world: World, party: Party, from: Port, to: Port) -> List<Vehicle> {
  put_on_offer(edit world, party, from, to)
  expect world.accept_charter()
  world.charters.party()
}

// Goes on until a boat has called someone aboard at this pier, and returns that boat.
fn next_to_load(edit world: World, port: Port) -> Ferry {
  while not world.pier(port).boarding.is_empty() { step_quietly(edit world) }
  while world.pier(port).boarding.is_empty() { step_quietly(edit world) }
  world.fleet.ferries.first_where(it => it.phase == :loading and it.port() == port)
    else panic("no boat is loading")
}

fn aboard(ferry: Ferry) -> Set<Vehicle> { Set.of(ferry.deck.riders().map(rider => rider.vehicle)) }

fn with_a_bar(pier: Pier) -> List<Vehicle> {
  pier.line.waiting.filter(it => it.verdict is some(:no_room)).map(it => it.vehicle)
}

test "a sheep sale that's waved past twelve cars sails with the first six" {
  var world = World(1)
  cars = send(edit world, 12, :car, :harebell, :samphire)
  trucks = accept(edit world, :sheep_sale, :harebell, :samphire)
  otter = next_to_load(edit world, :harebell)
  expect otter.deck.lanes.map(lane => lane.riders.map(it => it.vehicle.kind.meters).sorted())
    == [[4, 4, 11], [4, 4, 11], [4, 4, 11]]
  expect aboard(otter) == Set.of(trucks + cars[..6])
  expect world.pier(:harebell).queue.vehicles == cars[6..] == with_a_bar(world.pier(:harebell))
}

test "a road gang that an Otter leaves stays first, and the cars that it passed still sail" {
  var world = World(1)
  cars = send(edit world, 3, :car, :harebell, :samphire)
  gang = accept(edit world, :road_gang, :harebell, :samphire)
  expect world.pier(:harebell).queue.vehicles == gang + cars
  expect aboard(next_to_load(edit world, :harebell)) == Set.of(cars)
  van = send(edit world, 1, :van, :harebell, :samphire)
  expect world.pier(:harebell).queue.vehicles == gang + van
  expect with_a_bar(world.pier(:harebell)) == gang
}

test "a party doesn't pass those whom the last boat left behind, who sail on the next" {
  var world = World(1)
  trucks = send(edit world, 5, :truck, :harebell, :samphire)
  _ = next_to_load(edit world, :harebell)
  bus = send(edit world, 1, :bus, :harebell, :samphire)
  sale = accept(edit world, :sheep_sale, :harebell, :samphire)
  expect world.pier(:harebell).queue.vehicles == trucks[3..] + sale + bus
  expect aboard(next_to_load(edit world, :harebell)) == Set.of(trucks[3..] + bus)
}

test "a Puffin that's loading sails with just those she has called, though a party is waved up" {
  var world = World(1)
  world.retire(1)
  cars = send(edit world, 5, :car, :rowan, :gorse)
  expect next_to_load(edit world, :rowan).model == :puffin
  van = send(edit world, 1, :van, :rowan, :gorse)
  wedding = accept(edit world, :wedding, :rowan, :gorse)
  while world.fleet.ferry(2)?.phase == :loading { step_quietly(edit world) }
  expect world.fleet.ferry(2).map(ferry => aboard(ferry)) == Set.of(cars)
  expect world.pier(:rowan).queue.vehicles == wedding + van
}

test "if time runs out with two of a party in the village, all four join the back of the queue" {
  var world = with_a_wedding_changing_boats()
  while world.pier(:harebell).in_village.size < 2 { step_quietly(edit world) }
  in_village = copy world.pier(:harebell).in_village
  on_the_road = world.pier(:harebell).landing.map(trip => trip.vehicle)
  vans = send(edit world, 3, :van, :harebell, :samphire)
  world.time = 100
  step_quietly(edit world)
  expect world.pier(:harebell).queue.vehicles == vans + in_village and on_the_road.size == 2
  while not world.pier(:harebell).landing.is_empty() { step_quietly(edit world) }
  expect world.pier(:harebell).queue.vehicles == vans + in_village + on_the_road
}

test "a party whose last vehicle reaches the village in the step when time runs out isn't waved up" {
  var world = with_a_wedding_changing_boats()
  wedding = world.charters.party()
  while world.pier(:harebell).landing.any(it => it.way.length() - it.along > 2.7) {
    step_quietly(edit world)
  }

  van = send(edit world, 1, :van, :harebell, :samphire)
  is_late = each(false, true)
  world.time = if is_late { 99.95 } else { 99.85 }
  step_quietly(edit world)
  expect world.pier(:harebell).queue.vehicles == if is_late { van + wedding } else { wedding + van }
}

// A vehicle is drawn 2.4 m wide, with round corners, and half a meter short of its length.
fn overlaps(a: Sighting, b: Sighting) -> Bool {
  spine_of(a).any(here => spine_of(b).any(there => (here - there).length() < 2.4))
}

fn spine_of(seen: Sighting) -> List<Vec2> {
  reach = (F32(seen.vehicle.kind.meters) - 0.5 - 2.4) / 2
  List.filled_by(21, k => seen.pose.place(reach * F32(k - 10) / 10))
}

test "a funfair is seen to drive past eight cars, and twenty seconds later it stands ahead of them" {
  var world = World(1), passers = Set<Int>()
  port = each(Port.rowan, Port.gorse, Port.harebell, Port.samphire)
  to = if port == :rowan { Port.gorse } else { Port.rowan }
  cars = send(edit world, 8, :car, port, to)

  // The boats are kept where they are.
  for _ in 0..200 { world.move_traffic(port, 0.1) }
  funfair = accept(edit world, :funfair, port, to)
  for _ in 0..200 {
    world.move_traffic(port, 0.1)
    seen = sightings.of(world)
    for it in seen.filter(it => it.is_in_party and it.is_driving) {
      gaps = seen
        .filter(other => not other.is_in_party)
        .map(other => (other.pose.at - it.pose.at).length())
      expect gaps.all(gap => gap > 2.4)
      if gaps.any(gap => gap < 4) { passers.add(it.vehicle.id) }
    }
  }

  road = islands.island(port).road_down()
  standing = sightings.of(world).sorted_by(
    it => road.poses(road.length(), 0, -1).find_where(on => (on.at - it.pose.at).length() < 2)
      else panic("off the road")
  )
  expect passers.size == 5 and standing.map(it => it.vehicle) == funfair + cars
  expect standing.map(it => it.is_in_party) == List.filled(5, true) + List.filled(8, false)
  for i, it in standing { expect standing[..i].all(other => not overlaps(it, other)) }
}

// What stands in the way of a wedding from Rowan. It can be accepted just when nothing does.
fn obstacle_to_wedding(take world: World, to: Port) -> Obstacle? {
  put_on_offer(edit world, :wedding, :rowan, to)
  found = world.obstacle_to(world.charters.offer() else panic("nothing is on offer"))
  before = world.tally
  expect world.accept_charter() == (found is none)
  expect world.tally
    == Tally { ..before, set_out: before.set_out + (if found is none { 4 } else { 0 }) }
  found
}

test "a charter needs a way there, no full road ahead, and room under the limit for all its party" {
  var world = World(1)
  jam(edit world, :harebell, :samphire)
  expect obstacle_to_wedding(world, :samphire) == some(:road_full(:harebell))
  expect obstacle_to_wedding(world, :thrift) == some(:no_way)
  world.start_round([:gorse, :thrift], :puffin)
  expect obstacle_to_wedding(world, :thrift) is none

  world.tally = Tally { set_out: 396 }
  expect obstacle_to_wedding(world, :harebell) is none
  world.tally = Tally { set_out: 397 }
  expect obstacle_to_wedding(world, :harebell) == some(:too_many(400))
}

test "a charter can't be accepted while its own road is full" {
  var world = World(1)
  jam(edit world, :rowan, :gorse)
  expect obstacle_to_wedding(world, :gorse) == some(:road_full(:rowan))
}

// Six have been kept and two missed. A sheep sale is accepted at 19:00 on Day 12, and its last
// truck arrives at this hour of Day 13. The world is left as it was just before that.
fn with_last_truck_due_at(hour: F64) -> World {
  var world = World(1)
  world.charters = with_record([true, true, false, true, true, false, true, true])
  world.time = time_at(12, 19)
  put_on_offer(edit world, :sheep_sale, :gorse, :harebell)
  expect world.accept_charter()
  while world.tally.arrived < 2 { step_quietly(edit world) }
  world.time = time_at(13, 6)
  world.step(0.01)
  expect world.charters.offer() is none

  while not world.pier(:harebell).landing.any(it => it.way.length() - it.along < 2.7) {
    step_quietly(edit world)
  }

  world.time = time_at(13, hour) - 0.1
  world
}

test "a last truck at 06:55 wins the fee and the pennant, and the next offer waits for Day 14" {
  var world = with_last_truck_due_at(6 + 55.0 / 60)
  world.step(0.1)
  expect (world.charters.kept(), world.charters.missed()) == (7, 2)
  expect world.fleet.coins == 160 + 18 + 120 and world.charters.pennant_day() == 13
  while world.charters.offer() is none { world.step(0.1) }
  expect world.date().day == 14 and 6 <= world.date().hour < 6.02
}

test "a last truck at 07:05 wins neither, though the other two were in time" {
  var world = with_last_truck_due_at(7 + 5.0 / 60)
  world.step(0.1)
  expect (world.tally.arrived, world.charters.kept(), world.charters.missed()) == (3, 6, 3)
  expect world.fleet.coins == 160 + 18 and world.charters.pennant_day() is none
}

// This looks at the decks and queues themselves, and not at what the loader says.
fn expect_party_to_be_together(world: World) {
  party = world.charters.party()
  for ferry in world.fleet.ferries {
    aboard = ferry.deck.riders().count(rider => party.has(rider.vehicle))
    expect aboard == 0 or aboard == party.size
  }

  for pier in world.piers {
    expect pier.in_village.all(it => party.has(it))
    at = pier.queue.vehicles.find_where(it => party.has(it)) else continue
    expect pier.queue.vehicles[at..at + party.size] == party
  }
}

// This goes by the badges on the road, and not by what the queue remembers.
fn expect_fair_passing(now: Pier, before: Pier, party: [Vehicle]) {
  (old_queue, queue) = (before.queue.vehicles, now.queue.vehicles)
  expect queue.filter(it => old_queue.has(it)) == old_queue.filter(it => queue.has(it))
  for waiting in before.line.waiting.filter(it => it.was_left()) {
    at = queue.find(waiting.vehicle) else continue
    expect queue[..at].all(it => old_queue.has(it))
  }

  last_old = queue.find_last_where(it => old_queue.has(it)) else return
  expect queue[..last_old].all(it => old_queue.has(it) or party.has(it))
}

test "only a party that's joining passes anyone, and never one who wears a badge" {
  set_time_limit(2m)
  var world = World(each(1, 2), spare_coins: 500), passes = 0, stops = 0
  world.start_round([:gorse, :thrift, :heather, :yarrow], :selkie)
  for tick in 0..20_000 {
    before = copy world.piers
    if tick % 70 == 0 { world.accept_charter() } else { world.step(0.1) }
    for i, pier in world.piers {
      if pier.queue.vehicles == before[i].queue.vehicles { continue }
      expect_fair_passing(pier, before[i], world.charters.party())
      span = pier.queue.party
      if span.start == span.end or before[i].queue.party.start < before[i].queue.party.end {
        continue
      }

      if span.end < pier.queue.vehicles.size { passes += 1 }
      if span.start > 0 { stops += 1 }
    }
  }

  expect passes > 0 and stops > 0
}

test "whatever the player orders, a party is never split, and nobody is lost when its time is up" (
  seed: Int,
) {
  set_time_limit(2m)
  var world = World(seed, spare_coins: 2000), rng = random.new(seed)
  for _ in 0..6000 {
    world.step(0.1)
    world.accept_charter()
    expect_party_to_be_together(world)
    if rng.below(300) > 0 { continue }
    style = RoundStyle { ports: world.season().open_ports, sizes: [2, 3, 4] }
    habits = Habits { adds: 0, rounds: [1, 2, 3, 4], boats: [1, 2, 3, 4, 5, 6, 7, 8], style }
    give_some_order(edit world.fleet, edit rng, habits)
  }

  expect not world.charters.outcomes.is_empty()
  expect travelers(world).size == world.tally.traveling()
}
