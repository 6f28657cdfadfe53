// The whole archipelago, and how it moves on from one moment to the next.
import ../rules/ports { Port }
import ../rules/rounds { Round }
import ../rules/vehicles { Vehicle }
import ./demand { Demand }
import ./ferry { Ferry }
import ./pier { Pier }
import ./route { Route }
import ./tally { Tally }

// A boat asks for a berth this far from the pier, and gives it up once it's this far away again.
const hailing_distance: F32 = 125
const clear_distance: F32 = 40

const shortest_stay: F32 = 0.5
const most_travelers = 400
const most_hopefuls = 2

// The piers are in the order of `Port.all`.
pub type World {
  pub readonly time: F64 = 0,
  pub readonly piers: List<Pier>,
  pub readonly routes: List<Route> = [],
  pub readonly ferries: List<Ferry> = [],
  pub readonly open_ports: List<Port> = Port.all[..4],
  pub readonly tally: Tally = Tally {},
  demand: Demand,
}

pub fn World.new(seed: Int) -> World {
  var world = World { piers: Port.all.map(port => Pier(port)), demand: Demand(seed) }
  (inner, shuttle): (Round, Round) = ([:rowan, :gorse, :harebell], [:harebell, :samphire])
  world.routes = [Route(1, inner), Route(2, shuttle)]
  world.ferries = [
    Ferry(1, :selkie, 1, inner, :harebell),
    Ferry(2, :puffin, 1, inner, :rowan),
    Ferry(3, :otter, 2, shuttle, :harebell),
  ]

  world
}

pub fn World.route(self, number: Int?) -> read Route? {
  @routes.first_where(route => route.number == number)
}

pub fn World.rounds(self) -> List<Round> { @routes.map(route => route.round) }

pub fn World.pier(self, port: Port) -> read Pier { @piers[Int(port)] }

pub fn World.step(edit self, seconds: F32) {
  @time += seconds
  for port in copy @open_ports {
    if @demand.traveler(port, @open_ports, seconds) is some(vehicle) { @set_out(port, vehicle) }
    for vehicle in @piers[Int(port)].step(seconds) { @reach_village(port, vehicle) }
  }

  poses = @ferries.map(ferry => ferry.pose())
  for i, edit ferry in @ferries {
    ferry.seconds_in_phase += seconds
    ferry.give_way(poses[..i] + poses[i + 1..], seconds)
    ferry.close_up(seconds)
  }

  for i in 0..@ferries.size { @work(i, seconds) }
}

fn World.set_out(edit self, from: Port, vehicle: Vehicle) {
  if @is_worth_trying(from, vehicle.destination) {
    @piers[Int(from)].join(vehicle)
    @tally.set_out += 1
  } else {
    @tally.stayed_home += 1
  }
}

// Islanders stay at home if the queue reaches their door. If no boat can take them, only a few
// hopeful ones go down to the pier, so that they don't crowd out everyone else.
fn World.is_worth_trying(self, from: Port, to: Port) -> Bool {
  pier = @pier(from)
  if pier.is_jammed() or @tally.traveling() >= most_travelers { return false }
  rounds.has_way(from, to, @rounds())
    or pier.queue.vehicles.count(other => other.destination == to) < most_hopefuls
}

// A vehicle that's changing boats drives round through the village, and queues as a newcomer.
fn World.reach_village(edit self, port: Port, vehicle: Vehicle) {
  if vehicle.destination == port { @tally.arrived += 1 } else { @piers[Int(port)].join(vehicle) }
}

fn World.work(edit self, index: Int, seconds: F32) {
  ferry = @ferries[index]
  is_ready = ferry.seconds_in_phase > shortest_stay
    and ferry.slack.all(slack => slack == 0)
    and @pier(ferry.port()).is_clear()
  match ferry.phase {
    :sailing => @sail(index, seconds)
    :unloading => if is_ready { @load(index) }
    :loading => if is_ready { @ferries[index].cast_off() }
  }
}

fn World.sail(edit self, index: Int, seconds: F32) {
  edit ferry = @ferries[index]
  if ferry.voyage.along > clear_distance { @piers[Int(ferry.deck.port())].release_berth(ferry.id) }

  edit pier = @piers[Int(ferry.port())]
  is_near = ferry.voyage.to_go() < hailing_distance
  ferry.voyage.step(seconds, if is_near { pier.request_berth(ferry.id) } else { 0 })
  if ferry.voyage.is_over() { pier.unload(edit ferry) }
}

fn World.load(edit self, index: Int) {
  round = copy (@route(@ferries[index].route) else return).round
  all_rounds = @rounds()
  edit ferry = @ferries[index]
  ferry.plan_calls(round)
  onward = ferry.deck.itinerary[1..].filter(port => round.has(port))
  connections = rounds.connections(ferry.port(), onward, all_rounds)
  _ = @piers[Int(ferry.port())].load(edit ferry, connections)
}
