// The whole archipelago, and how it moves on from one moment to the next.
import ../rules/models { Model }
import ../rules/ports { Port }
import ../rules/rounds { Round }
import ../rules/vehicles { Vehicle }
import ./calendar { Date }
import ./charters { Charters, Outcome }
import ./demand { Demand, Season }
import ./fleet { Fleet, is_in_no_queue, is_in_port_order, places_of }
import ./offer { Offer }
import ./pier { Pier }
import ./tally { Tally }

const most_travelers = 400
const most_hopefuls = 2

// The limit on travelers is reported for this long after it has kept someone home, so that the
// notice doesn't flicker.
const limit_notice_seconds = 10.0

// The outer islands get their piers once this many vehicles have arrived.
pub table arrivals_to_open(port: Port) -> Int {
  :thrift  => 60
  :heather => 240
  :yarrow  => 520
  else     => 0
}

// Why a charter can't be accepted.
pub type Obstacle = no_way | road_full(Port) | too_many(limit: Int)

// The piers are in the order of `Port.all`. Each midnight, one island is chosen to `host` a fair.
// `last_held_back` is the time at which the limit on travelers last kept someone home.
// Only proofs have `departures` and `arrivals`: all who have ever set out, and ever got there.
pub type World {
  pub readonly time: F64 = 0,
  pub readonly piers: List<Pier>,
  pub readonly fleet: Fleet,
  pub readonly tally: Tally = Tally {},
  pub readonly charters: Charters,
  demand: Demand,
  host: Port? = none,
  last_held_back: F64? = none,
  departures: ProofOnly<List<Vehicle>> = proof_only([]),
  arrivals: ProofOnly<List<Vehicle>> = proof_only([]),
}
  // Everyone who has set out is in exactly one place until they arrive, and nobody else is
  // anywhere.
  claim every vehicle: Vehicle {
    places_of(vehicle, @fleet.ferries, @piers) + @arrivals.count(it => it == vehicle)
      == @departures.count(it => it == vehicle)
      <= 1
  }
  claim every vehicle in @departures { vehicle.id < @demand.next_id }
  claim @tally.set_out == @departures.size and @tally.arrived == @arrivals.size
  // The company gains just the fares of those who arrive, and the fees of charters that are kept.
  claim every method {
    @fleet.worth() - @arrivals.sum(it => it.kind.fare) - @charters.fees()
      == old (@fleet.worth() - @arrivals.sum(it => it.kind.fare) - @charters.fees())
  }
  claim is_in_port_order(@piers)
  // Wherever a charter's party queues, it's all there, and takes one turn. Nobody else does that,
  // or waits in a village.
  claim every pier in @piers { pier.keeps_together(@charters.party()) }
  claim every vehicle in @charters.party() {
    @departures.has(vehicle) and @charters.to_arrive.has(vehicle) != @arrivals.has(vehicle)
  }
  claim @charters.stage is not :under_way(_)
    or every vehicle in @charters.to_arrive { @charters.party().has(vehicle) }
  // A charter is only kept if all its party has arrived, and that was in time.
  claim every outcome in @charters.outcomes {
    if outcome.is_kept {
      outcome.time <= outcome.charter.due and outcome.charter.vehicles.all(it => @arrivals.has(it))
    }
  }
  // Nothing but `settle_charter`, which `step` calls, ends a charter.
  claim every method except [settle_charter, step] {
    identical(@charters.outcomes, old @charters.outcomes)
      and (old @charters.stage is not :under_way(_)
        or identical(@charters.stage, old @charters.stage))
  }
  // There's no way to set out but with a charter, or by `set_out`, which `step` calls.
  claim every method except [accept_charter, set_out, step] { @departures == old @departures }
  // Each pier keeps its own queue for good, so only a party that's waved up ever passes anyone.
  claim every method {
    every i, pier in old @piers { @piers[i].queue.continues(pier.queue) }
  }
  // Nobody passes one who was left behind, or takes a lane that has been given. All that `step`
  // adds to the other methods is the boats' work.
  claim every method except [step] {
    every i, pier in old @piers { @piers[i].queue.respects_those_left(pier.queue) }
  }
  claim every method except [step] {
    @fleet.ferries.size >= old @fleet.ferries.size
      and every i, ferry in old @fleet.ferries { @fleet.ferries[i].deck == ferry.deck }
  }

// The player inherits three boats on two rounds.
pub fn World.new(seed: Int, spare_coins: Size = 160) -> World {
  var inherited = Fleet(Model.selkie.price + Model.puffin.price + Model.otter.price + spare_coins)
  inherited.start_round([:rowan, :gorse, :harebell], :selkie)
  inherited.add_boat(1, :puffin)
  inherited.start_round([:harebell, :samphire], :otter)
  var piers = List<Pier>()
  for port in Port.all { piers.push(Pier(port)) }

  World { piers, fleet: inherited, charters: Charters(seed), demand: Demand(seed) }
}

// A world whose boats have been running for a while, so that there's something to see at once.
pub fn World.under_way(seed: Int) -> World {
  var world = World(seed)
  for _ in 0..700 { world.step(0.1) }
  world
}

pub fn World.pier(self, port: Port) -> read Pier { @piers[Int(port)] }

pub fn World.date(self) -> Date { Date.at(@time) }

pub fn World.is_open(self, port: Port) -> Bool { @tally.arrived >= arrivals_to_open(port) }

// Whether the limit on travelers has kept anyone home lately.
pub fn World.is_overcrowded(self) -> Bool {
  @last_held_back is some(then) and @time - then < limit_notice_seconds
}

pub fn World.season(self) -> Season {
  open_ports = Port.all.filter(port => @is_open(port))
  fair = if @date().is_fair_time() { @host } else { none }
  Season { date: @date(), open_ports, arrived: @tally.arrived, fair }
}

// The player's orders. Other code can't edit the fleet, or it could put another in its place.
pub fn World.start_round(edit self, round: Round, model: Model) { @fleet.start_round(round, model) }
pub fn World.redraw(edit self, number: Int, round: Round) { @fleet.redraw(number, round) }
pub fn World.add_boat(edit self, number: Int, model: Model) { @fleet.add_boat(number, model) }
pub fn World.retire(edit self, ferry: Int) { @fleet.retire(ferry) }

// What stands in the way of accepting an offer, if anything.
pub fn World.obstacle_to(self, asked: Offer) -> Obstacle? {
  spec is_linked = rounds.is_linked(asked.from, asked.to, @fleet.rounds())
  spec is_too_many = @tally.traveling() + offer.kinds_of(asked.occasion).size > 400
  claim match result {
    some(:no_way) => not is_linked
    some(:road_full(port)) => @is_jam_ahead(port, asked.from, asked.to)
    some(:too_many(_)) => is_too_many
    none => is_linked and not @is_put_off(asked.from, asked.to) and not is_too_many
  }

  if not rounds.has_way(asked.from, asked.to, @fleet.rounds()) { return :no_way }
  if @jam_ahead(asked.from, asked.to) is some(port) { return :road_full(port) }
  traveling = @tally.traveling() + offer.kinds_of(asked.occasion).size
  if traveling > most_travelers { :too_many(most_travelers) } else { none }
}

// Has the party that's on offer set out, and returns whether it could.
pub fn World.accept_charter(edit self) -> ignorable Bool {
  claim result == (old @charters.offer() is some(asked) and old @obstacle_to(asked) is none)
  claim if not result { identical(self, old self) }

  // The party that was offered is waved up its queue, and has twelve hours, which is 100 seconds.
  claim if result {
    @charters.stage is :under_way(charter)
      and charter.offer == old @charters.offer()
      and charter.vehicles.map(it => it.kind) == offer.kinds_of(charter.offer.occasion)
      and charter.vehicles.all(it => it.destination == charter.offer.to)
      and @pier(charter.offer.from).queue
        .has_waved_up(charter.vehicles, (old self).pier(charter.offer.from).queue)
      and identical(charter.due, @time + 100)
  }

  asked = @charters.offer() else return false
  if @obstacle_to(asked) is not none { return false }
  party = @demand.party(offer.kinds_of(asked.occasion), asked.to)
  prove every vehicle in party {
    places_of(vehicle, @fleet.ferries, @piers) == 0 and not @arrivals.has(vehicle)
  }

  prove every pier in @piers { pier.keeps_together([]) }
  prove every vehicle in party {
    every pier in @piers { not pier.queue.vehicles.has(vehicle) }
  } by {
    is_in_no_queue(vehicle, @fleet.ferries, @piers)
  }

  prove every pier in @piers { pier.keeps_together(party) }
  @piers[Int(asked.from)].wave_up(party)
  @tally.set_out += party.size
  @departures = proof_only(@departures + party)
  @charters.begin(party, @time)
  true
}

pub fn World.step(edit self, seconds: F32) {
  // Only those who set out, and those who are changing boats, join a queue.
  claim never uses Pier.join except [World.set_out, World.move_traffic, World.settle_charter]
  claim never uses Pier.wave_up except [World.move_traffic]

  // No boat loads until the charter's clock has been looked at, and nothing else ends a charter.
  claim before Fleet.step { World.settle_charter called }
  claim never uses Charters.settle except [World.settle_charter]

  season = @season()
  @time += seconds
  if @date().day > season.date.day { @host = @demand.choose_host(season.open_ports) }
  for port in season.open_ports {
    if @demand.traveler(port, season, seconds) is some(vehicle) { @set_out(port, vehicle) }
    @move_traffic(port, seconds)
  }

  @settle_charter()
  @charters.renew(@date(), season.open_ports)
  @fleet.step(edit @piers, seconds)
}

// Whether this pier's road is full, and a trip starts there or might change boats there.
spec fn World.is_jam_ahead(self, port: Port, from: Port, to: Port) -> Bool {
  @pier(port).is_jammed() and (port == from or rounds.is_change(port, from, to, @fleet.rounds()))
}

// Whether a road is full at an islander's own pier or at one where they might change boats, or else
// they have no way, and two hopefuls are waiting already.
spec fn World.is_put_off(self, from: Port, to: Port) -> Bool {
  (any port: Port { @is_jam_ahead(port, from, to) })
    or (not rounds.is_linked(from, to, @fleet.rounds())
      and @pier(from).queue.vehicles.count(other => other.destination == to) >= 2)
}

fn World.set_out(edit self, from: Port, vehicle: Vehicle) {
  proved require vehicle.id < @demand.next_id and not @departures.has(vehicle)

  // An islander sets out unless there's a reason not to, and otherwise counts as staying home.
  spec has_own_reason = old @is_put_off(from, vehicle.destination)
  spec is_at_limit = old @tally.traveling() >= 400
  claim if has_own_reason or is_at_limit {
    identical(@piers, old @piers)
      and @departures == old @departures
      and @tally.stayed_home == old @tally.stayed_home + 1
  } else {
    @pier(from).queue.vehicles == old @pier(from).queue.vehicles + [vehicle]
      and @departures == old @departures + [vehicle]
      and @tally.stayed_home == old @tally.stayed_home
  }

  // The limit is only blamed for someone who would have set out but for it.
  claim identical(
    @last_held_back,
    if is_at_limit and not has_own_reason { some(@time) } else { old @last_held_back },
  )

  if not @is_worth_trying(from, vehicle.destination) {
    @tally.stayed_home += 1
  } else if @tally.traveling() >= most_travelers {
    @tally.stayed_home += 1
    @last_held_back = @time
  } else {
    @piers[Int(from)].join(vehicle)
    @tally.set_out += 1
    @departures = proof_only(@departures + [vehicle])
  }
}

// Islanders stay at home if the queue reaches their door, or if the road is full where they might
// change boats. If no boat can take them, only a few hopeful ones go down to the pier, so that they
// don't crowd out everyone else.
fn World.is_worth_trying(self, from: Port, to: Port) -> Bool {
  claim result == not @is_put_off(from, to)

  if @jam_ahead(from, to) is not none { return false }
  rounds.has_way(from, to, @fleet.rounds())
    or @pier(from).queue.vehicles.count(other => other.destination == to) < most_hopefuls
}

// A pier whose road is full, where a trip would start or might change boats.
fn World.jam_ahead(self, from: Port, to: Port) -> Port? {
  if @pier(from).is_jammed() { return from }
  all_rounds = @fleet.rounds()
  Port.all.first_where(port => {
    @pier(port).is_jammed() and rounds.might_change_at(port, from, to, all_rounds)
  })
}

// A vehicle pays when it gets where it's going. One that's changing boats drives round through the
// village, and queues as a newcomer, with its party if it has one.
fn World.move_traffic(edit self, port: Port, seconds: F32) {
  // Nobody is counted as having arrived anywhere but at their own island.
  claim every vehicle in @arrivals[old @arrivals.size..] { vehicle.destination == port }

  // One who's changing boats queues at this pier, and no other.
  claim every i, pier in old @piers { i == Int(port) or identical(@piers[i], pier) }

  // Once a party's time is up, nobody is waved up.
  claim (@charters.stage is :under_way(charter) and @time <= charter.due)
    or @pier(port).queue.waved_up == (old self).pier(port).queue.waved_up

  incomers = @piers[Int(port)].step(seconds)
  for i, vehicle in incomers {
    invariant @charters.party() == old @charters.party()
    invariant every pier in @piers { pier.keeps_together(@charters.party()) }
    invariant every other: Vehicle {
      places_of(other, @fleet.ferries, @piers)
          + @arrivals.count(it => it == other)
          + incomers[i..].count(it => it == other)
        == @departures.count(it => it == other)
    }

    if vehicle.destination == port {
      @tally.arrived += 1
      @arrivals = proof_only(@arrivals + [vehicle])
      @fleet.earn(vehicle.kind.fare)
      @charters.note_arrival(vehicle)
    } else if @charters.party().has(vehicle) {
      proof is_in_no_queue(vehicle, @fleet.ferries, @piers)
      @piers[Int(port)].gather(vehicle, @charters.party(), @charters.is_in_time(@time))
    } else {
      @piers[Int(port)].join(vehicle)
    }
  }
}

// A charter that has been kept earns its fee. However it ends, its vehicles are no longer a party.
fn World.settle_charter(edit self) {
  // A charter is missed when its time is up, and until then it's kept as soon as all have arrived.
  claim match old @charters.stage {
    :under_way(charter)
      if not (@time <= charter.due) or charter.vehicles.all(it => @arrivals.has(it)) =>
        @charters.stage is :idle
          and identical(
            @charters.outcomes,
            old @charters.outcomes
              + [Outcome { charter, is_kept: @time <= charter.due, time: @time }],
          )
    else => identical(self, old self)
  }

  outcome = @charters.settle(@time) else return
  if outcome.is_kept { @fleet.earn(outcome.charter.offer.occasion.fee) }
  for edit pier in @piers { pier.disband() }
}
