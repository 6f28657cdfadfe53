// When a charter can be accepted, and whether it's kept and paid for, in a whole world.
import ../rules/loader { Verdict }
import ../rules/ports { Port }
import ./charters { time_at, with_record }
import ./helpers { aboard, jam, run, run_until, travelers }
import ./tally { Tally }
import ./world { Obstacle, World, put_on_offer, set_charters, set_tally, set_time, step_quietly }

fn hours_since(world: World, then: F64) -> F64 { (world.time - then) / 200 * 24 }

// What stands in the way of a wedding from Rowan. It can be accepted just when nothing does.
fn obstacle_to_wedding(take world: World, to: Port) -> Obstacle? {
  put_on_offer(edit world, :wedding, :rowan, to)
  found = world.obstacle_to(world.charters.offer() else panic("nothing is on offer"))
  before = world.tally
  expect world.accept_charter() == (found is none)
  expect world.tally
    == Tally { ..before, set_out: before.set_out + (if found is none { 4 } else { 0 }) }
  found
}

// Six have been kept and two missed. A sheep sale is accepted at 19:00 on Day 12, and its last
// truck arrives at this hour of Day 13. The world is left as it was just before that.
fn with_last_truck_due_at(hour: F64) -> World {
  var world = World(1)
  set_charters(edit world, with_record([true, true, false, true, true, false, true, true]))
  set_time(edit world, time_at(12, 19))
  put_on_offer(edit world, :sheep_sale, :gorse, :harebell)
  expect world.accept_charter()
  while world.tally.arrived < 2 { step_quietly(edit world) }
  set_time(edit world, time_at(13, 6))
  world.step(0.01)
  expect world.charters.offer() is none

  while not world.pier(:harebell).landing.any(it => it.way.length() - it.along < 2.7) {
    step_quietly(edit world)
  }

  set_time(edit world, time_at(13, hour) - 0.1)
  world
}

test "the opening wedding, accepted at once, is first in the queue, sails on Morag and brings 91 coins" {
  var world = World.under_way(1), boats = Set<Int>()
  passed = copy world.pier(:harebell).queue.vehicles
  expect world.accept_charter() and not world.accept_charter()
  party = world.charters.party()
  expect party.map(it => (it.kind, it.destination))
    == [(:bus, :rowan), (:car, :rowan), (:car, :rowan), (:car, :rowan)]
  expect world.pier(:harebell).queue.vehicles == party + passed and passed.size == 7

  var earned = 0
  while world.charters.outcomes.is_empty() {
    (before, coins) = (travelers(world), world.fleet.coins)
    world.step(0.1)
    after = travelers(world)
    others = before.filter(it => not after.has(it) and not party.has(it))
    earned += world.fleet.coins - coins - others.sum(it => it.kind.fare)
    for ferry in world.fleet.ferries {
      if ferry.deck.riders().any(rider => party.has(rider.vehicle)) { boats.add(ferry.id) }
    }
  }

  expect boats == Set.of([1])
  expect (earned, world.charters.kept(), world.charters.missed()) == (91, 1, 0)
}

// README.md's first game relies on this. Half a minute of fast forward is 90 seconds.
test "accepted at any second of the first minute, the wedding takes Morag or Isla and is kept" {
  set_time_limit(2m)
  var world = World.under_way(1)
  run(edit world, each(0..=60))
  accepted_at = world.time
  expect world.accept_charter()
  bus = world.charters.party()[0]
  run_until(edit world, it => it.fleet.ferries[..2].any(boat => aboard(boat).has(bus)))
  run_until(edit world, it => not it.charters.outcomes.is_empty())
  expect world.charters.kept() == 1 and world.time - accepted_at < 90
}

test "a charter needs a way there, no full road ahead, and room under the limit for all its party" {
  var world = World(1)
  jam(edit world, :harebell, :samphire)
  expect obstacle_to_wedding(world, :samphire) == some(:road_full(:harebell))
  expect obstacle_to_wedding(world, :thrift) == some(:no_way)
  world.start_round([:gorse, :thrift], :puffin)
  expect obstacle_to_wedding(world, :thrift) is none

  set_tally(edit world, Tally { set_out: 396 })
  expect obstacle_to_wedding(world, :harebell) is none
  set_tally(edit world, Tally { set_out: 397 })
  expect obstacle_to_wedding(world, :harebell) == some(:too_many(400))
}

test "a charter can't be accepted while its own road is full" {
  var world = World(1)
  jam(edit world, :rowan, :gorse)
  expect obstacle_to_wedding(world, :gorse) == some(:road_full(:rowan))
}

test "an Otter leaves a road gang until its time is up, and then takes it singly, for no fee" {
  var world = World(1)
  put_on_offer(edit world, :road_gang, :samphire, :harebell)
  expect world.accept_charter()
  gang = world.charters.party()
  while world.charters.missed() == 0 {
    expect world.pier(:samphire).queue.vehicles == gang
    step_quietly(edit world)
  }

  expect 12 < hours_since(world, 0) < 12.02 and world.charters.party().is_empty()
  expect world.pier(:samphire).line.waiting.map(it => it.verdict)
    == List.filled(4, some(Verdict.refused(:no_room)))
  while world.pier(:samphire).queue.vehicles == gang { step_quietly(edit world) }
  expect world.pier(:samphire).queue.vehicles == gang[3..]
  while world.tally.arrived < 4 { step_quietly(edit world) }
  expect (world.fleet.coins, world.charters.kept(), world.charters.missed()) == (160 + 24, 0, 1)
}

test "a last truck at 06:55 wins the fee and the pennant, and the next offer waits for Day 14" {
  var world = with_last_truck_due_at(6 + 55.0 / 60)
  world.step(0.1)
  expect (world.charters.kept(), world.charters.missed()) == (7, 2)
  expect world.fleet.coins == 160 + 18 + 120 and world.charters.pennant_day() == 13
  while world.charters.offer() is none { world.step(0.1) }
  expect world.date().day == 14 and 6 <= world.date().hour < 6.02
}

test "a last truck at 07:05 wins neither, though the other two were in time" {
  var world = with_last_truck_due_at(7 + 5.0 / 60)
  world.step(0.1)
  expect (world.tally.arrived, world.charters.kept(), world.charters.missed()) == (3, 6, 3)
  expect world.fleet.coins == 160 + 18 and world.charters.pennant_day() is none
}
