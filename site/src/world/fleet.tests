import random { Rng }
import ../chart/islands
import ../rules/vehicles { Kind, Vehicle }

type Harbor { fleet: Fleet, piers: List<Pier>, landed: List<(Int, Port)> = [] }

fn Harbor.new(coins: Size) -> Harbor {
  Harbor { fleet: Fleet(coins), piers: Port.all.map(port => Pier(port)) }
}

fn Harbor.step(edit self) {
  @fleet.step(edit @piers, 0.1)
  for edit pier in @piers {
    for vehicle in pier.step(0.1) { @landed.push((vehicle.id, pier.port)) }
  }
}

fn Harbor.run_until(edit self, is_done: fn(Harbor) -> Bool) {
  for _ in 0..3000 {
    if is_done(self) { return }
    @step()
  }

  panic("it didn't happen in five minutes")
}

// One Puffin, which has just taken on a car at Gorse for Rowan, two calls away.
fn with_a_car_aboard() -> Harbor {
  var harbor = Harbor(120)
  harbor.fleet.start_round([:rowan, :gorse, :harebell], :puffin)
  harbor.piers[Int(Port.gorse)].join(Vehicle { id: 1, kind: :car, destination: :rowan })
  harbor.run_until(it => it.fleet.ferries[0].deck.riders().size == 1)
  harbor
}

test "a boat that can't be paid for isn't bought, and starts no round" {
  var fleet = Fleet(299)
  expect fleet.start_round([:rowan, :gorse], :otter) == 1
  expect fleet.start_round([:rowan, :harebell], :puffin) is none
  fleet.add_boat(1, :puffin)
  expect (fleet.coins, fleet.routes.size, fleet.ferries.size) == (119, 1, 1)
}

test "the fleet stops at ten boats" {
  var fleet = Fleet(9000)
  for _ in 0..11 { fleet.start_round([:rowan, :gorse], :puffin) }
  expect (fleet.coins, fleet.routes.size, fleet.ferries.size) == (7800, 10, 10)
}

test "a retiring boat takes those aboard to their port, takes nobody else, and is then sold" {
  var harbor = with_a_car_aboard()
  harbor.piers[Int(Port.harebell)].join(Vehicle { id: 2, kind: :car, destination: :rowan })
  harbor.fleet.retire(1)
  expect harbor.fleet.routes.is_empty() and harbor.fleet.coins == 0
  harbor.run_until(it => it.fleet.ferries.is_empty() and not it.landed.is_empty())
  expect harbor.landed == [(1, Port.rowan)] and harbor.fleet.coins == 120
  expect harbor.piers[Int(Port.harebell)].queue.vehicles.size == 1
}

test "a boat whose round is redrawn keeps its promises, and then takes up the new round" {
  var harbor = with_a_car_aboard()
  harbor.piers[Int(Port.thrift)].join(Vehicle { id: 2, kind: :bus, destination: :heather })
  harbor.fleet.redraw(1, [:thrift, :heather])
  harbor.run_until(it => it.landed.size == 2)
  expect harbor.landed == [(1, Port.rowan), (2, Port.heather)]
}

test "ten boats that crowd one pier all get their turn, one at a time, and none runs aground" {
  var harbor = Harbor(9000), served = Set<Int>()
  others = Port.all.filter(port => port != :harebell)
  for k in 0..10 {
    harbor.fleet.start_round(Round([others[k % 6], :harebell]), Model.all[k % 4])
  }

  for _ in 0..1200 {
    harbor.fleet.step(edit harbor.piers, 0.1)
    berthed =
      harbor.fleet.ferries.filter(ferry => ferry.phase != :sailing and ferry.port() == :harebell)
    expect berthed.size <= 1
    for ferry in berthed { served.add(ferry.id) }
    for ferry in harbor.fleet.ferries { expect islands.offshore(ferry.pose().at) > 8 }
  }

  expect served.size == 10
}

// With only four islands, a new round often shares some with the old one, and with the others.
const inner: List<Port> = [:rowan, :gorse, :harebell, :samphire]

fn some_round(edit rng: Rng) -> Round {
  var ports = inner
  rng.shuffle(edit ports)
  ports.truncate(2 + rng.below(3))
  Round(ports)
}

// Mostly redraws, with now and then a boat that's bought or sold.
fn Harbor.give_some_order(edit self, edit rng: Rng) {
  (number, model) = (1 + rng.below(3), Model.all[rng.below(4)])
  match rng.below(8) {
    0 => @fleet.start_round(some_round(edit rng), model)
    1 => @fleet.add_boat(number, model)
    2 => @fleet.retire(1 + rng.below(5))
    else => @fleet.redraw(number, some_round(edit rng))
  }
}

// Two minutes in which the player gives an order every ten seconds, and a vehicle sets out every
// second. `watch` is given each boat before and after each step, with its round.
fn play_restlessly(seed: Int, watch: fn(Ferry, Ferry, Round?)) {
  var harbor = Harbor(9000), rng = random.new(seed)
  for _ in 0..3 {
    harbor.fleet.start_round(some_round(edit rng), Model.all[rng.below(4)])
  }

  for tick in 1..=1200 {
    if tick % 100 == 0 { harbor.give_some_order(edit rng) }
    if tick % 10 == 0 {
      (trip, kind) = (some_round(edit rng), Kind.all[rng.below(5)])
      harbor.piers[Int(trip[0])].join(Vehicle { id: tick, kind, destination: trip[1] })
    }

    ferries = harbor.fleet.ferries
    harbor.step()
    for before in ferries {
      after = harbor.fleet.ferry(before.id) else continue
      watch(before, after, harbor.fleet.route(after.route).map(route => route.round))
    }
  }
}

test "whatever the player orders, nobody stays aboard when their boat calls at their own island" (
  seed: Int,
) {
  play_restlessly(seed, (_, ferry, _) => {
    expect ferry.deck.riders().all(rider => rider.vehicle.destination != ferry.deck.port())
  })
}
