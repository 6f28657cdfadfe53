// How a charter's party is waved up, boards and changes boats, in a whole world.
import random
import shading { Vec2 }
import ../chart/islands
import ../rules/ports { Port }
import ../rules/vehicles { Kind, Vehicle }
import ./ferry { Ferry }
import ./helpers { aboard, jam, travelers, try_trucks }
import ./offer { Occasion }
import ./orders { Habits, RoundStyle, give_some_order }
import ./pier { Pier }
import ./sightings { Sighting }
import ./world { World, fleet_of, put_on_offer, send_off, set_time, step_quietly, step_traffic }

// Has this many islanders set out, and returns their vehicles.
fn send(edit world: World, count: Int, kind: Kind, from: Port, to: Port) -> List<Vehicle> {
  sent =
    List.filled_by(count, k => Vehicle { id: -1 - k - world.tally.set_out, kind, destination: to })
  for vehicle in sent { send_off(edit world, from, vehicle) }
  sent
}

fn accept(edit world: World, occasion: Occasion, from: Port, to: Port) -> List<Vehicle> {
  put_on_offer(edit world, occasion, from, to)
  expect world.accept_charter()
  world.charters.party()
}

// A wedding from Rowan to Samphire, whose first vehicle has just reached Harebell's village.
fn with_a_wedding_changing_boats() -> World {
  var world = World(1)
  put_on_offer(edit world, :wedding, :rowan, :samphire)
  expect world.accept_charter()
  while world.pier(:harebell).in_village.is_empty() { step_quietly(edit world) }
  expect world.pier(:harebell).in_village.size == 1
  world
}

// Goes on until a boat has called someone aboard at this pier, and returns that boat.
fn next_to_load(edit world: World, port: Port) -> Ferry {
  while not world.pier(port).boarding.is_empty() { step_quietly(edit world) }
  while world.pier(port).boarding.is_empty() { step_quietly(edit world) }
  world.fleet.ferries.first_where(it => it.phase == :loading and it.port() == port)
    else panic("no boat is loading")
}

fn with_a_bar(pier: Pier) -> List<Vehicle> {
  pier.line.waiting.filter(it => it.verdict is some(:refused(:no_room))).map(it => it.vehicle)
}

// A vehicle is drawn 2.4 m wide, with round corners, and half a meter short of its length.
fn overlaps(a: Sighting, b: Sighting) -> Bool {
  spine_of(a).any(here => spine_of(b).any(there => (here - there).length() < 2.4))
}

fn spine_of(seen: Sighting) -> List<Vec2> {
  reach = (F32(seen.vehicle.kind.meters) - 0.5 - 2.4) / 2
  List.filled_by(21, k => seen.pose.place(reach * F32(k - 10) / 10))
}

// This looks at the decks and queues themselves, and not at what the loader says.
fn expect_party_to_be_together(world: World) {
  party = world.charters.party()
  for ferry in world.fleet.ferries {
    aboard = ferry.deck.riders().count(rider => party.has(rider.vehicle))
    expect aboard == 0 or aboard == party.size
  }

  for pier in world.piers {
    expect pier.in_village.all(it => party.has(it))
    at = pier.queue.vehicles.find_where(it => party.has(it)) else continue
    expect pier.queue.vehicles[at..at + party.size] == party
  }
}

// This goes by the badges on the road, and not by what the queue remembers.
fn expect_fair_passing(now: Pier, before: Pier, party: [Vehicle]) {
  (old_queue, queue) = (before.queue.vehicles, now.queue.vehicles)
  expect queue.filter(it => old_queue.has(it)) == old_queue.filter(it => queue.has(it))
  for waiting in before.line.waiting.filter(it => it.was_left()) {
    at = queue.find(waiting.vehicle) else continue
    expect queue[..at].all(it => old_queue.has(it))
  }

  last_old = queue.find_last_where(it => old_queue.has(it)) else return
  expect queue[..last_old].all(it => old_queue.has(it) or party.has(it))
}

test "a sheep sale that's waved past twelve cars sails with the first six" {
  var world = World(1)
  cars = send(edit world, 12, :car, :harebell, :samphire)
  trucks = accept(edit world, :sheep_sale, :harebell, :samphire)
  otter = next_to_load(edit world, :harebell)
  expect otter.deck.lanes.map(lane => lane.riders.map(it => it.vehicle.kind.meters).sorted())
    == [[4, 4, 11], [4, 4, 11], [4, 4, 11]]
  expect aboard(otter) == Set.of(trucks + cars[..6])
  expect world.pier(:harebell).queue.vehicles == cars[6..] == with_a_bar(world.pier(:harebell))
}

test "a road gang that an Otter leaves stays first, and the cars that it passed still sail" {
  var world = World(1)
  cars = send(edit world, 3, :car, :harebell, :samphire)
  gang = accept(edit world, :road_gang, :harebell, :samphire)
  expect world.pier(:harebell).queue.vehicles == gang + cars
  expect aboard(next_to_load(edit world, :harebell)) == Set.of(cars)
  van = send(edit world, 1, :van, :harebell, :samphire)
  expect world.pier(:harebell).queue.vehicles == gang + van
  expect with_a_bar(world.pier(:harebell)) == gang
}

test "a party doesn't pass those whom the last boat left behind, who sail on the next" {
  var world = World(1)
  trucks = send(edit world, 5, :truck, :harebell, :samphire)
  _ = next_to_load(edit world, :harebell)
  bus = send(edit world, 1, :bus, :harebell, :samphire)
  sale = accept(edit world, :sheep_sale, :harebell, :samphire)
  expect world.pier(:harebell).queue.vehicles == trucks[3..] + sale + bus
  expect aboard(next_to_load(edit world, :harebell)) == Set.of(trucks[3..] + bus)
}

test "a Puffin that's loading sails with just those she has called, though a party is waved up" {
  var world = World(1)
  world.retire(1)
  cars = send(edit world, 5, :car, :rowan, :gorse)
  expect next_to_load(edit world, :rowan).model == :puffin
  van = send(edit world, 1, :van, :rowan, :gorse)
  wedding = accept(edit world, :wedding, :rowan, :gorse)
  while world.fleet.ferry(2)?.phase == :loading { step_quietly(edit world) }
  expect world.fleet.ferry(2).map(ferry => aboard(ferry)) == Set.of(cars)
  expect world.pier(:rowan).queue.vehicles == wedding + van
}

test "a funfair is seen to drive past eight cars, and twenty seconds later it stands ahead of them" {
  var world = World(1), passers = Set<Int>()
  port = each(Port.rowan, Port.gorse, Port.harebell, Port.samphire)
  to = if port == :rowan { Port.gorse } else { Port.rowan }
  cars = send(edit world, 8, :car, port, to)

  // The boats are kept where they are.
  for _ in 0..200 { step_traffic(edit world, port) }
  funfair = accept(edit world, :funfair, port, to)
  for _ in 0..200 {
    step_traffic(edit world, port)
    seen = sightings.of(world)
    for it in seen.filter(it => it.is_in_party and it.is_driving) {
      gaps = seen
        .filter(other => not other.is_in_party)
        .map(other => (other.pose.at - it.pose.at).length())
      expect gaps.all(gap => gap > 2.4)
      if gaps.any(gap => gap < 4) { passers.add(it.vehicle.id) }
    }
  }

  road = islands.island(port).road_down()
  standing = sightings.of(world).sorted_by(
    it => road.poses(road.length(), 0, -1).find_where(on => (on.at - it.pose.at).length() < 2)
      else panic("off the road")
  )
  expect passers.size == 5 and standing.map(it => it.vehicle) == funfair + cars
  expect standing.map(it => it.is_in_party) == List.filled(5, true) + List.filled(8, false)
  for i, it in standing { expect standing[..i].all(other => not overlaps(it, other)) }
}

test "only a party that's joining passes anyone, and never one who wears a badge" {
  set_time_limit(2m)
  var world = World(each(1, 2), spare_coins: 500), passes = 0, stops = 0
  world.start_round([:gorse, :thrift, :heather, :yarrow], :selkie)
  for tick in 0..20_000 {
    before = copy world.piers
    if tick % 70 == 0 { world.accept_charter() } else { world.step(0.1) }
    for i, pier in world.piers {
      if pier.queue.vehicles == before[i].queue.vehicles { continue }
      expect_fair_passing(pier, before[i], world.charters.party())
      span = pier.queue.party_span
      if span.start == span.end
          or before[i].queue.party_span.start < before[i].queue.party_span.end {
        continue
      }

      if span.end < pier.queue.vehicles.size { passes += 1 }
      if span.start > 0 { stops += 1 }
    }
  }

  expect passes > 0 and stops > 0
}

test "an islander who sets out while a party gathers is behind it all, even on a full road" {
  var world = with_a_wedding_changing_boats()
  expect try_trucks(edit world, 1, :harebell, :samphire) == 1
  if each(false, true) { jam(edit world, :harebell, :samphire) }
  passed = copy world.pier(:harebell).queue.vehicles
  while not world.pier(:harebell).in_village.is_empty() {
    expect world.pier(:harebell).queue.vehicles == passed
    step_quietly(edit world)
  }

  expect world.pier(:harebell).queue.vehicles == world.charters.party() + passed
}

test "if time runs out while a party gathers, each joins the queue without waiting for the rest" {
  var world = with_a_wedding_changing_boats(), sizes = Set<Int>()
  first = copy world.pier(:harebell).in_village
  set_time(edit world, 100)
  step_quietly(edit world)
  expect world.charters.missed() == 1 and world.pier(:harebell).queue.vehicles == first
  while world.tally.arrived < 4 {
    sizes.add(world.pier(:harebell).queue.vehicles.size)
    step_quietly(edit world)
  }

  expect sizes.size == 5 and world.fleet.coins == 160 + 11
}

test "if time runs out with two of a party in the village, all four join the back of the queue" {
  var world = with_a_wedding_changing_boats()
  while world.pier(:harebell).in_village.size < 2 { step_quietly(edit world) }
  in_village = copy world.pier(:harebell).in_village
  on_the_road = world.pier(:harebell).landing.map(trip => trip.vehicle)
  vans = send(edit world, 3, :van, :harebell, :samphire)
  set_time(edit world, 100)
  step_quietly(edit world)
  expect world.pier(:harebell).queue.vehicles == vans + in_village and on_the_road.size == 2
  while not world.pier(:harebell).landing.is_empty() { step_quietly(edit world) }
  expect world.pier(:harebell).queue.vehicles == vans + in_village + on_the_road
}

test "a party whose last vehicle reaches the village in the step when time runs out isn't waved up" {
  var world = with_a_wedding_changing_boats()
  wedding = world.charters.party()
  while world.pier(:harebell).landing.any(it => it.way.length() - it.along > 2.7) {
    step_quietly(edit world)
  }

  van = send(edit world, 1, :van, :harebell, :samphire)
  is_late = each(false, true)
  set_time(edit world, if is_late { 99.95 } else { 99.85 })
  step_quietly(edit world)
  expect world.pier(:harebell).queue.vehicles == if is_late { van + wedding } else { wedding + van }
}

test "whatever the player orders, a party is never split, and nobody is lost when its time is up" (
  seed: Int,
) {
  set_time_limit(2m)
  var world = World(seed, spare_coins: 2000), rng = random.new(seed)
  for _ in 0..6000 {
    world.step(0.1)
    world.accept_charter()
    expect_party_to_be_together(world)
    if rng.below(300) > 0 { continue }
    style = RoundStyle { ports: world.season().open_ports, sizes: [2, 3, 4] }
    habits = Habits { adds: 0, rounds: [1, 2, 3, 4], boats: [1, 2, 3, 4, 5, 6, 7, 8], style }
    give_some_order(edit fleet_of(edit world), edit rng, habits)
  }

  expect not world.charters.outcomes.is_empty()
  expect travelers(world).size == world.tally.traveling()
}
