// The whole archipelago, and how it moves on from one moment to the next.
import ../rules/ports { Port }
import ../rules/rounds { Round }
import ../rules/vehicles { Vehicle }
import ./demand { Demand }
import ./ferry { Ferry }
import ./pier { Pier }
import ./route { Route }

// A boat asks for a berth this far from the pier, and gives it up once it's this far away again.
const hailing_distance: F32 = 125
const clear_distance: F32 = 40

const shortest_stay: F32 = 0.7

// The piers are in the order of `Port.all`.
pub type World {
  pub readonly time: F64 = 0,
  pub readonly piers: List<Pier>,
  pub readonly routes: List<Route> = [],
  pub readonly ferries: List<Ferry> = [],
  pub readonly open_ports: List<Port> = Port.all[..4],
  demand: Demand,
}

pub fn World.new(seed: Int) -> World {
  var world = World { piers: Port.all.map(port => Pier(port)), demand: Demand(seed) }
  (inner, shuttle): (Round, Round) = ([:rowan, :gorse, :harebell], [:harebell, :samphire])
  world.routes = [Route(1, inner), Route(2, shuttle)]
  world.ferries = [
    Ferry(1, :selkie, 1, inner, :harebell),
    Ferry(2, :puffin, 1, inner, :rowan),
    Ferry(3, :otter, 2, shuttle, :harebell),
  ]

  world
}

pub fn World.route(self, number: Int?) -> read Route? {
  @routes.first_where(route => route.number == number)
}

pub fn World.step(edit self, seconds: F32) {
  @time += seconds
  for port in copy @open_ports {
    if @demand.traveler(port, @open_ports, seconds) is some(vehicle) { @set_out(port, vehicle) }
    @piers[Int(port)].step(seconds)
  }

  poses = @ferries.map(ferry => ferry.pose())
  for i in 0..@ferries.size {
    @ferries[i].seconds_in_phase += seconds
    @ferries[i].give_way(poses[..i] + poses[i + 1..], seconds)
    is_ready = @ferries[i].seconds_in_phase > shortest_stay
    match @ferries[i].phase {
      :sailing => @sail(i, seconds)
      :unloading => if is_ready { @load(i) }
      :loading => if is_ready { @ferries[i].cast_off() }
    }
  }
}

// Islanders stay at home if they can see that the queue reaches their door.
fn World.set_out(edit self, from: Port, vehicle: Vehicle) {
  edit pier = @piers[Int(from)]
  if not pier.is_jammed() { pier.join(vehicle) }
}

fn World.sail(edit self, index: Int, seconds: F32) {
  edit ferry = @ferries[index]
  if ferry.voyage.along > clear_distance { @piers[Int(ferry.deck.port())].release_berth(ferry.id) }

  edit pier = @piers[Int(ferry.port())]
  is_near = ferry.voyage.to_go() < hailing_distance
  ferry.voyage.step(seconds, if is_near { pier.request_berth(ferry.id) } else { 0 })
  if ferry.voyage.is_over() {
    _ = ferry.deck.arrive()
    ferry.begin(:unloading)
  }
}

fn World.load(edit self, index: Int) {
  round = copy (@route(@ferries[index].route) else return).round
  @ferries[index].plan_calls(round)
  @ferries[index].begin(:loading)
}
