// The whole archipelago, and how it moves on from one moment to the next.
import ../rules/models { Model }
import ../rules/ports { Port }
import ../rules/rounds
import ../rules/vehicles { Vehicle }
import ./calendar { Date }
import ./demand { Demand, Season }
import ./fleet { Fleet }
import ./pier { Pier }
import ./tally { Tally }

const most_travelers = 400
const most_hopefuls = 2
const spare_coins = 160

// The outer islands get their piers once this many vehicles have arrived.
pub table arrivals_to_open(port: Port) -> Int {
  :thrift  => 60
  :heather => 240
  :yarrow  => 520
  else     => 0
}

// The piers are in the order of `Port.all`. Each midnight, one island is chosen to `host` a fair.
pub type World {
  pub readonly time: F64 = 0,
  pub readonly piers: List<Pier>,
  pub fleet: Fleet,
  pub readonly tally: Tally = Tally {},
  demand: Demand,
  host: Port? = none,
}
  claim fleet.is_in_port_order(@piers)
  // Each pier keeps its own queue for good, so all who wait there are in the order that they came.
  claim every method {
    every i, pier in old @piers { @piers[i].queue.continues(pier.queue) }
  }

// The player inherits three boats on two rounds.
pub fn World.new(seed: Int) -> World {
  var inherited = Fleet(Model.selkie.price + Model.puffin.price + Model.otter.price + spare_coins)
  inherited.start_round([:rowan, :gorse, :harebell], :selkie)
  inherited.add_boat(1, :puffin)
  inherited.start_round([:harebell, :samphire], :otter)
  World { piers: Port.all.map(port => Pier(port)), fleet: inherited, demand: Demand(seed) }
}

// A world whose boats have been running for a while, so that there's something to see at once.
pub fn World.under_way(seed: Int) -> World {
  var world = World(seed)
  for _ in 0..700 { world.step(0.1) }
  world
}

pub fn World.pier(self, port: Port) -> read Pier { @piers[Int(port)] }

pub fn World.date(self) -> Date { Date.at(@time) }

pub fn World.is_open(self, port: Port) -> Bool { @tally.arrived >= arrivals_to_open(port) }

pub fn World.season(self) -> Season {
  open_ports = Port.all.filter(port => @is_open(port))
  fair = if @date().is_fair_time() { @host } else { none }
  Season { date: @date(), open_ports, arrived: @tally.arrived, fair }
}

pub fn World.step(edit self, seconds: F32) {
  season = @season()
  @time += seconds
  if @date().day > season.date.day { @host = @demand.choose_host(season.open_ports) }
  for port in season.open_ports {
    if @demand.traveler(port, season, seconds) is some(vehicle) { @set_out(port, vehicle) }
    for vehicle in @piers[Int(port)].step(seconds) { @reach_village(port, vehicle) }
  }

  @fleet.step(edit @piers, seconds)
}

fn World.set_out(edit self, from: Port, vehicle: Vehicle) {
  if @is_worth_trying(from, vehicle.destination) {
    @piers[Int(from)].join(vehicle)
    @tally.set_out += 1
  } else {
    @tally.stayed_home += 1
  }
}

// Islanders stay at home if the queue reaches their door. If no boat can take them, only a few
// hopeful ones go down to the pier, so that they don't crowd out everyone else.
fn World.is_worth_trying(self, from: Port, to: Port) -> Bool {
  pier = @pier(from)
  if pier.is_jammed() or @tally.traveling() >= most_travelers { return false }
  rounds.has_way(from, to, @fleet.rounds())
    or pier.queue.vehicles.count(other => other.destination == to) < most_hopefuls
}

// A vehicle pays when it gets where it's going. One that's changing boats drives round through the
// village, and queues as a newcomer.
fn World.reach_village(edit self, port: Port, vehicle: Vehicle) {
  if vehicle.destination == port {
    @tally.arrived += 1
    @fleet.earn(vehicle.kind.fare)
  } else {
    @piers[Int(port)].join(vehicle)
  }
}
