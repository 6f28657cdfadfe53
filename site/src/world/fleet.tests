import random
import ../chart/islands
import ../rules/loader { Verdict }
import ../rules/vehicles { Kind, Vehicle }
import ./helpers { Running, run_until }
import ./line { Waiting }
import ./orders { Habits, RoundStyle, give_some_order, random_model, random_round }

type Harbor { fleet: Fleet, piers: List<Pier>, landed: List<(Int, Port)> = [] }

fn Harbor.new(coins: Size) -> Harbor {
  Harbor { fleet: Fleet(coins), piers: Port.all.map(port => Pier(port)) }
}

Harbor is Running {
  fn tick(edit self) {
    @fleet.step(edit @piers, 0.1)
    for edit pier in @piers {
      for vehicle in pier.step(0.1) { @landed.push((vehicle.id, pier.port)) }
    }
  }
}

// One Puffin, which has just taken on a car at Gorse for Rowan, two calls away.
fn with_a_car_aboard() -> Harbor {
  var harbor = Harbor(120)
  harbor.fleet.start_round([:rowan, :gorse, :harebell], :puffin)
  harbor.piers[Int(Port.gorse)].join(Vehicle { id: 1, kind: :car, destination: :rowan })
  run_until(edit harbor, it => it.fleet.ferries[0].deck.riders().size == 1)
  harbor
}

test "a boat that can't be paid for isn't bought, and starts no round" {
  var fleet = Fleet(299)
  expect fleet.start_round([:rowan, :gorse], :otter) == 1
  expect fleet.start_round([:rowan, :harebell], :puffin) is none
  fleet.add_boat(1, :puffin)
  expect (fleet.coins, fleet.routes.size, fleet.ferries.size) == (119, 1, 1)
}

test "the fleet stops at ten boats" {
  var fleet = Fleet(9000)
  for _ in 0..11 { fleet.start_round([:rowan, :gorse], :puffin) }
  expect (fleet.coins, fleet.routes.size, fleet.ferries.size) == (7800, 10, 10)
}

test "a retiring boat takes those aboard to their port, takes nobody else, and is then sold" {
  var harbor = with_a_car_aboard()
  harbor.piers[Int(Port.harebell)].join(Vehicle { id: 2, kind: :car, destination: :rowan })
  harbor.fleet.retire(1)
  expect harbor.fleet.routes.is_empty() and harbor.fleet.coins == 0
  run_until(edit harbor, it => it.fleet.ferries.is_empty() and not it.landed.is_empty())
  expect harbor.landed == [(1, Port.rowan)] and harbor.fleet.coins == 120
  expect harbor.piers[Int(Port.harebell)].queue.vehicles.size == 1
}

test "a sale ends a round just when no other boat works it" {
  var fleet = Fleet(360)
  fleet.start_round([:rowan, :gorse], :puffin)
  fleet.add_boat(1, :puffin)
  fleet.start_round([:gorse, :harebell], :puffin)
  expect [1, 2, 3, 4].map(id => fleet.round_ended_by(id)) == [none, none, 2, none]
  fleet.retire(2)
  expect [1, 2, 3].map(id => fleet.round_ended_by(id)) == [1, none, 2]
}

test "a boat whose round is redrawn keeps its promises, and then takes up the new round" {
  var harbor = with_a_car_aboard()
  harbor.piers[Int(Port.thrift)].join(Vehicle { id: 2, kind: :bus, destination: :heather })
  harbor.fleet.redraw(1, [:thrift, :heather])
  run_until(edit harbor, it => it.landed.size == 2)
  expect harbor.landed == [(1, Port.rowan), (2, Port.heather)]
}

fn Harbor.join(edit self, port: Port, id: Int, kind: Kind, destination: Port) {
  @piers[Int(port)].join(Vehicle { id, kind, destination })
}

// Each vehicle in a queue, with the verdict that its badge would show.
fn Harbor.waiting_at(self, port: Port) -> List<(Int, Verdict?)> {
  @piers[Int(port)].line.waiting.map(waiting => (waiting.vehicle.id, waiting.verdict))
}

// Each vehicle on the first boat, with the port where it's going to get off.
fn Harbor.bookings(self) -> List<(Int, Port)> {
  riders = @fleet.ferries[0].deck.riders().sorted_by(rider => rider.vehicle.id)
  riders.map(rider => (rider.vehicle.id, rider.port))
}

// Runs until the first boat has made its next call and cast off, and returns that call's port.
fn Harbor.make_call(edit self) -> Port {
  run_until(edit self, it => it.fleet.ferries[0].phase != :sailing)
  run_until(edit self, it => it.fleet.ferries[0].phase == :sailing)
  @fleet.ferries[0].deck.port()
}

// One boat, which has just left its round's last port with these vehicles, numbered from 1.
fn sailing_with(model: Model, round: Round, aboard: [(Kind, Port)]) -> Harbor {
  var harbor = Harbor(1000)
  harbor.fleet.start_round(round, model)
  for i, (kind, destination) in aboard {
    harbor.join(round[round.size - 1], i + 1, kind, destination)
  }

  run_until(
    edit harbor,
    it => it.bookings().size == aboard.size and it.fleet.ferries[0].phase == :sailing,
  )
  harbor
}

// The boat is sailing to Rowan with car 1 for Gorse, and van 2 is waiting there for Gorse too.
fn with_a_van_waiting(model: Model) -> Harbor {
  var harbor = sailing_with(model, [:rowan, :gorse, :harebell], [(:car, :gorse)])
  harbor.join(:rowan, 2, :van, :gorse)
  harbor
}

test "a van rides to its own island, which has been dropped from the round but is owed a call" {
  var harbor = with_a_van_waiting(each(Model.puffin, Model.otter))
  harbor.fleet.start_round([:gorse, :harebell], :puffin)
  harbor.fleet.redraw(1, [:rowan, :harebell])
  expect harbor.make_call() == :rowan and harbor.bookings() == [(1, Port.gorse), (2, Port.gorse)]
  expect harbor.make_call() == :gorse and harbor.bookings().is_empty()
  for _ in 0..3 {
    expect harbor.make_call() == :rowan and harbor.make_call() == :harebell
  }

  expect harbor.landed.sorted_by(it => it.0) == [(1, Port.gorse), (2, Port.gorse)]
}

test "a van rides to an island that's on no round, but the next van is ignored and gets no badge" {
  var harbor = with_a_van_waiting(:puffin)
  harbor.fleet.redraw(1, [:rowan, :harebell])
  expect harbor.make_call() == :rowan and harbor.bookings() == [(1, Port.gorse), (2, Port.gorse)]
  harbor.join(:rowan, 3, :van, :gorse)
  expect harbor.make_call() == :gorse
  for _ in 0..3 {
    expect harbor.make_call() == :rowan and harbor.make_call() == :harebell
  }

  expect harbor.landed.sorted_by(it => it.0) == [(1, Port.gorse), (2, Port.gorse)]
  expect harbor.waiting_at(:rowan) == [(3, none)]
}

test "a pier that's on no round still loads for each island that the boat is going to call at" {
  var harbor = with_a_van_waiting(:puffin)
  harbor.join(:rowan, 3, :car, :samphire)
  harbor.join(:rowan, 4, :car, :thrift)
  harbor.fleet.redraw(1, [:harebell, :samphire])
  expect harbor.make_call() == :rowan
  expect harbor.bookings() == [(1, Port.gorse), (2, Port.gorse), (3, Port.samphire)]
  expect harbor.waiting_at(:rowan) == [(4, none)]
}

test "a car that would trap a truck on the way to its own island is left, and not sent to change" {
  trucks = List.filled(3, (Kind.truck, Port.gorse))
  var harbor = sailing_with(
    :puffin,
    [:rowan, :gorse, :harebell, :samphire],
    trucks + [(Kind.car, Port.harebell)],
  )
  expect harbor.fleet.ferries[0].deck.lanes.map(lane => lane.riders.map(it => it.vehicle.id))
    == [[4, 1], [3], [2]]

  harbor.fleet.start_round([:gorse, :harebell], :puffin)
  harbor.fleet.redraw(1, [:rowan, :gorse])
  harbor.join(:rowan, 5, :car, :harebell)
  harbor.join(:rowan, 6, :car, :gorse)
  expect harbor.make_call() == :rowan and harbor.bookings()[4..] == [(6, Port.gorse)]
  harbor.join(:rowan, 7, :car, :gorse)
  expect harbor.waiting_at(:rowan) == [(5, some(Verdict.refused(:would_trap))), (7, none)]
}

test "a truck that's too long for a last call at its own island is left with the usual reason" {
  var harbor = sailing_with(:puffin, [:rowan, :gorse, :harebell], [(:truck, :gorse); 3])
  harbor.fleet.redraw(1, [:rowan, :harebell])
  harbor.join(:rowan, 4, :truck, :gorse)
  harbor.join(:rowan, 5, :van, :gorse)
  expect harbor.make_call() == :rowan and harbor.bookings()[3..] == [(5, Port.gorse)]
  expect harbor.waiting_at(:rowan) == [(4, some(Verdict.refused(:no_room)))]
}

test "a boat that's being sold takes nobody on, even for an island that it's going to call at" {
  var harbor = with_a_van_waiting(:puffin)
  harbor.fleet.start_round([:gorse, :harebell], :puffin)
  harbor.fleet.retire(1)
  expect harbor.make_call() == :rowan and harbor.bookings() == [(1, Port.gorse)]
  run_until(edit harbor, it => it.fleet.ferry(1) is none and not it.landed.is_empty())
  expect harbor.landed == [(1, Port.gorse)] and harbor.fleet.coins == 880
  expect harbor.waiting_at(:rowan) == [(2, none)]
}

test "ten boats that crowd one pier all get their turn, one at a time, and none runs aground" {
  var harbor = Harbor(9000), served = Set<Int>()
  others = Port.all.filter(port => port != :harebell)
  for k in 0..10 {
    harbor.fleet.start_round(Round([others[k % 6], :harebell]), Model.all[k % 4])
  }

  for _ in 0..1200 {
    harbor.fleet.step(edit harbor.piers, 0.1)
    berthed =
      harbor.fleet.ferries.filter(ferry => ferry.phase != :sailing and ferry.port() == :harebell)
    expect berthed.size <= 1
    for ferry in berthed { served.add(ferry.id) }
    for ferry in harbor.fleet.ferries { expect islands.smooth_offshore(ferry.pose().at) > 8 }
  }

  expect served.size == 10
}

// Mostly redraws, with now and then a boat that's bought or sold. With only four islands, a new
// round often shares some with the old one, and with the others.
const restless = Habits {
  redraws: 5,
  rounds: [1, 2, 3],
  boats: [1, 2, 3, 4, 5],
  style: RoundStyle { ports: [:rowan, :gorse, :harebell, :samphire], sizes: [2, 3, 4] },
}

// Two minutes in which the player gives an order every ten seconds, and a vehicle sets out every
// second. `watch` is given each boat before and after each step, with its round.
fn play_restlessly(seed: Int, watch: fn(Ferry, Ferry, Round?)) {
  var harbor = Harbor(9000), rng = random.new(seed)
  for _ in 0..3 {
    harbor.fleet.start_round(random_round(edit rng, restless.style), random_model(edit rng))
  }

  for tick in 1..=1200 {
    if tick % 100 == 0 { give_some_order(edit harbor.fleet, edit rng, restless) }
    if tick % 10 == 0 {
      (trip, kind) = (random_round(edit rng, restless.style), Kind.all[rng.below(5)])
      harbor.join(trip[0], tick, kind, trip[1])
    }

    ferries = harbor.fleet.ferries
    harbor.tick()
    for before in ferries {
      after = harbor.fleet.ferry(before.id) else continue
      watch(before, after, harbor.fleet.route(after.route).map(route => route.round))
    }
  }
}

test "whatever the player orders, nobody stays aboard when their boat calls at their own island" (
  seed: Int,
) {
  play_restlessly(seed, (_, ferry, _) => {
    expect ferry.deck.riders().all(rider => rider.vehicle.destination != ferry.deck.port())
  })
}

// The number of the last call that a boat is bound to make, if nobody else boards it.
fn last_call_owed(ferry: Ferry) -> Int {
  committed = ferry.deck.call + (if ferry.phase == :unloading { 0 } else { 1 })
  max(committed, ferry.deck.riders().map(rider => rider.call).max() else 0)
}

test "a boat only calls off its round until it has made the calls that it owed at the redraw" (
  seed: Int,
) {
  var at_redraw = Map<Int, (Round, Int)>()
  play_restlessly(seed, (before, after, worked) => {
    round = worked else return
    if at_redraw.get(after.id)?.0 != round { at_redraw[after.id] = (round, last_call_owed(before)) }
    expect round.has(after.deck.port()) or after.deck.call <= at_redraw[after.id].1
  })
}

test "a vehicle boards for a change of boats, however many calls away that is" {
  calls_away = each(1..=5)
  long_round: Round = [:gorse, :harebell, :samphire, :thrift, :heather, :rowan]
  var harbor = Harbor(1000)
  harbor.fleet.start_round(long_round, each(Model.puffin, Model.otter))
  harbor.fleet.start_round(Round([long_round[calls_away - 1], :yarrow]), :puffin)
  while harbor.make_call() != :heather {}
  harbor.join(:rowan, 1, :car, :yarrow)
  expect harbor.make_call() == :rowan and harbor.bookings() == [(1, long_round[calls_away - 1])]
  run_until(edit harbor, it => not it.landed.is_empty())
  expect harbor.landed == [(1, long_round[calls_away - 1])]
}

// The fewest boats from one port to another, or 99 if there's no way.
fn boats_between(from: Port, to: Port, all_rounds: [Round]) -> Int {
  var reached: List<Port> = [from]
  for boats in 0..7 {
    if reached.has(to) { return boats }
    reached += all_rounds.filter(round => round.any(port => reached.has(port))).flat_map(it => it)
  }

  99
}

// Where README.md says that a vehicle should get off a boat that has just loaded, if anywhere.
fn Harbor.stop_for(self, vehicle: Vehicle, ferry: Ferry, round: Round) -> Port? {
  (calls, home, all_rounds) = (ferry.deck.itinerary[1..], vehicle.destination, @fleet.rounds())
  if calls.has(home) { return home }
  from_here = boats_between(ferry.port(), home, all_rounds)
  calls.first_where(
    port => round.has(port) and boats_between(port, home, all_rounds) == from_here - 1
  )
}

// `before` is the line as it stood when the boat began to load.
fn Harbor.expect_fair_loading(self, ferry: Ferry, before: [Waiting]) {
  round = @fleet.route(ferry.route).map(route => route.round) else return
  expect round.all(port => ferry.deck.itinerary[1..].has(port))
  for waiting in before {
    stop = @stop_for(waiting.vehicle, ferry, round)
    now = @piers[Int(ferry.port())].line.waiting.first_where(it => it.vehicle == waiting.vehicle)
    match ferry.deck.riders().first_where(rider => rider.vehicle == waiting.vehicle) {
      some(rider) => expect rider.port == stop
      none if stop is none => expect now?.verdict == waiting.verdict
      none => expect now is some(left) and left.was_left()
    }
  }
}

test "all over the chart, each boat considers just those who are going its way" (seed: Int) {
  var harbor = Harbor(9000), rng = random.new(seed), loadings = 0
  for _ in 0..4 {
    harbor.fleet.start_round(random_round(edit rng), random_model(edit rng))
  }

  for tick in 1..=1200 {
    if tick % 300 == 0 {
      harbor.fleet.redraw(1 + rng.below(4), random_round(edit rng))
    }

    if tick % 5 == 0 {
      trip = random_round(edit rng)
      harbor.join(trip[0], tick, Kind.all[rng.below(5)], trip[1])
    }

    unloading = harbor.fleet.ferries
      .filter(ferry => ferry.phase == :unloading)
      .map(ferry => (ferry.id, harbor.piers[Int(ferry.port())].line.waiting))
    harbor.tick()
    for (id, line) in unloading {
      if harbor.fleet.ferry(id) is some(ferry) and ferry.phase == :loading {
        harbor.expect_fair_loading(ferry, line)
        loadings += 1
      }
    }
  }

  expect loadings >= 8
}

type Number = Int where 1 <= it <= 6
type Order = start(Model) | add(Number, Model) | redraw(Number) | sell(Number)

// A plain list of the rounds by their numbers, and another of the boats.
data Boat { id: Int, model: Model, route: Int }
data Ledger { coins: Int, rounds: List<Round?>, boats: List<Boat> = [], bought: Int = 0 }

fn Ledger.buy(edit self, model: Model, route: Int) -> Bool {
  if model.price > @coins or @boats.size == 10 { return false }
  @coins -= model.price
  @bought += 1
  @boats.push(Boat { id: @bought, model, route })
  true
}

fn Ledger.follow(edit self, order: Order, round: Round) {
  match order {
    :start(model) => {
      free = @rounds.find_where(it => it is none) else panic("no number is free")
      if @buy(model, free + 1) { @rounds[free] = round }
    }
    :add(number, model) => if @rounds[number - 1] is not none { _ = @buy(model, number) }
    :redraw(number) => if @rounds[number - 1] is not none { @rounds[number - 1] = round }
    :sell(id) => if @boats.find_where(boat => boat.id == id) is some(at) {
      sold = @boats.remove(at)
      @coins += sold.model.price
      if @boats.all(boat => boat.route != sold.route) { @rounds[sold.route - 1] = none }
    }
  }
}

// The boats are empty, so one that's sold is gone within a few seconds.
fn expect_to_match_ledger(coins: Size, orders: [Order]) {
  var harbor = Harbor(coins), rng = random.new(1)
  var ledger = Ledger { coins, rounds: List.filled(11, none) }
  for order in orders {
    round = random_round(edit rng)
    ledger.follow(order, round)
    match order {
      :start(model) => harbor.fleet.start_round(round, model)
      :add(number, model) => harbor.fleet.add_boat(number, model)
      :redraw(number) => harbor.fleet.redraw(number, round)
      :sell(id) => harbor.fleet.retire(id)
    }

    run_until(edit harbor, it => it.fleet.ferries.all(ferry => ferry.route is not none))
    expect harbor.fleet.coins == ledger.coins
    expect harbor.fleet.ferries.map(it => Boat {
      id: it.id,
      model: it.model,
      route: it.route else 0,
    }) == ledger.boats

    expect harbor.fleet.rounds() == ledger.rounds.filter_map(it => it)
    for i, drawn in ledger.rounds {
      expect harbor.fleet.route(i + 1).map(it => it.round) == drawn
    }
  }
}

test "the rounds, boats and coins agree with a plain ledger" (coins: u16, orders: List<Order>) {
  expect_to_match_ledger(coins, orders)
}

test "a full fleet takes no more boats on any round until one is sold" {
  expect_to_match_ledger(
    9000,
    List.filled(9, Order.start(:otter)) + [
      :add(1, :narwhal), :add(2, :puffin), :sell(3), :redraw(1), :start(:selkie), :add(3, :puffin),
    ],
  )
}
