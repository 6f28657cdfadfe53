// The player's rounds, boats and money.
import ../rules/loader { Connections, Decision }
import ../rules/models { Model }
import ../rules/ports { Port }
import ../rules/rounds { Round }
import ../rules/vehicles { Vehicle }
import ./ferry { Ferry }
import ./pier { Pier, loses_nobody }
import ./route { Route }

part proofs/fleet

pub const most_boats = 10

// A boat asks for a berth this far from the pier, and gives it up once it's this far away again.
const hailing_distance: F32 = 125
const clear_distance: F32 = 40

const shortest_stay: F32 = 0.5

// Every route has a boat, since islanders plan their journeys by the routes.
pub type Fleet {
  pub readonly coins: Size,
  pub readonly routes: List<Route> = [],
  pub readonly ferries: List<Ferry> = [],
  boats_bought: Int = 0,
}
  claim @ferries.size <= 10
  // A boat costs its price and sells for the same, so only fares change what the company is worth.
  claim every method except [earn] { @worth() == old @worth() }
  // Nothing but a sale ends a round.
  claim every method except [retire] {
    every route in old @routes { @has_round(route.number) }
  }
  // The player's orders never touch a deck, and a boat that's bought is empty.
  claim every method except [step] {
    @ferries.size >= old @ferries.size and every i, ferry in @ferries {
      if i < old @ferries.size {
        ferry.deck == (old @ferries)[i].deck
      } else {
        ferry.deck.is_empty()
      }
    }
  }

pub spec fn Fleet.worth(self) -> Int { @coins + @ferries.sum(ferry => ferry.model.price) }

pub spec fn Fleet.has_round(self, number: Int) -> Bool { @routes.any(it => it.number == number) }

pub fn Fleet.new(coins: Size) -> Fleet { Fleet { coins } }

pub fn Fleet.route(self, number: Int?) -> read Route? {
  @routes.first_where(route => route.number == number)
}

pub fn Fleet.ferry(self, id: Int) -> read Ferry? { @ferries.first_where(ferry => ferry.id == id) }

pub fn Fleet.rounds(self) -> List<Round> { @routes.map(route => route.round) }

pub fn Fleet.earn(edit self, coins: Size) { @coins += coins }

pub fn Fleet.can_buy(self, model: Model) -> Bool {
  model.price <= @coins and @ferries.size < most_boats
}

// Starts a new round with a new boat, and returns its number, unless the boat can't be bought.
pub fn Fleet.start_round(edit self, round: Round, model: Model) -> ignorable Int? {
  if not @can_buy(model) { return none }
  var number = 1
  while @route(number) is not none { number += 1 }
  @routes.push(Route(number, round))
  @routes.sort_by(route => route.number)
  @add_boat(number, model)
  number
}

// A new boat takes the leg that's farthest from the round's others, to keep the service even.
pub fn Fleet.add_boat(edit self, number: Int, model: Model) {
  if not @can_buy(model) { return }
  route = @route(number) else return
  others = @ferries.filter(ferry => ferry.route == number).map(ferry => ferry.pose().at)
  leg = route.legs.max_by(leg => others.map(at => leg.distance_to(at)).min() else 0)
    else panic("a round has at least two legs")
  ferry = Ferry(@boats_bought + 1, model, number, leg.from, leg.to)
  @ferries.push(ferry)
  @boats_bought += 1
  @coins -= model.price
}

// The round's boats take up the new one as soon as they've made the calls that they have promised.
pub fn Fleet.redraw(edit self, number: Int, round: Round) {
  for edit route in @routes {
    if route.number == number { route = Route(number, round) }
  }
}

// The round that selling this boat would end, if any. Boats that are being sold work no round.
pub fn Fleet.round_ended_by(self, id: Int) -> Int? {
  claim every number: Int {
    (result == number)
      == (@ferry(id)?.route == number
        and every it in @ferries { it.route != number or it.id == id })
  }

  number = try @ferry(id)?.route
  if @ferries.any(other => other.id != id and other.route == number) { none } else { number }
}

// The boat takes on nobody else. Once it's empty, it's sold for what it cost.
pub fn Fleet.retire(edit self, id: Int) {
  claim every route in old @routes {
    @has_round(route.number) == (route.number != old @round_ended_by(id))
  }

  ended = @round_ended_by(id)
  for edit ferry in @ferries {
    if ferry.id == id { ferry.retire() }
  }

  @routes.retain(route => route.number != ended)
}

// Whether each pier still has the queue that it had, though some may have sailed from it.
spec fn has_same_queues(piers: [Pier], before: [Pier]) -> Bool {
  piers.size == before.size and every i, pier in before {
    piers[i].port == pier.port
      and piers[i].queue.is_left_of(pier.queue)
      and piers[i].in_village == pier.in_village
  }
}

// In how many places a vehicle is, on these boats and at these piers.
pub spec fn places_of(vehicle: Vehicle, ferries: [Ferry], piers: [Pier]) -> Int {
  claim result >= 0

  ferries.sum(ferry => ferry.deck.places_of(vehicle)) + piers.sum(pier => pier.places_of(vehicle))
}

pub spec fn is_in_port_order(piers: [Pier]) -> Bool {
  piers.size == Port.all.size and every i, pier in piers { Int(pier.port) == i }
}

pub fn Fleet.step(edit self, edit piers: [Pier], seconds: F32) {
  proved require is_in_port_order(piers)
  claim has_same_queues(piers, old piers)
  claim every vehicle: Vehicle {
    places_of(vehicle, @ferries, piers) == places_of(vehicle, old @ferries, old piers)
  }

  // Each boat works its own round, and plans changes of boat by all of them.
  claim before work(boat, _, worked, known, _) {
    worked == (old @routes).first_where(it => it.number == boat.route).map(it => it.round)
      and known == (old @routes).map(route => route.round)
  }

  poses = @ferries.map(ferry => ferry.pose())
  all_rounds = @rounds()
  for i in 0..@ferries.size {
    invariant @worth() == old @worth()
    invariant every vehicle: Vehicle {
      places_of(vehicle, @ferries, piers) == places_of(vehicle, old @ferries, old piers)
    }

    round = @route(@ferries[i].route).map(route => route.round)
    @ferries[i].drift(poses[..i] + poses[i + 1..], seconds)
    work(edit @ferries[i], edit piers, round, all_rounds, seconds)
    @ferries[i].keep_off_land()
  }

  gone = @ferries.filter(ferry => ferry.is_gone())
  release_berths(edit piers, gone)
  proof sold_boats_are_empty(@ferries)
  @coins += gone.sum(ferry => ferry.model.price)
  @ferries.retain(ferry => not ferry.is_gone())
}

fn release_berths(edit piers: [Pier], gone: [Ferry]) {
  claim has_same_queues(piers, old piers)
  claim every vehicle: Vehicle {
    piers.sum(pier => pier.places_of(vehicle)) == (old piers).sum(pier => pier.places_of(vehicle))
  }

  for edit pier in piers {
    for ferry in gone { pier.release_berth(ferry.id) }
  }
}

// `round` is none for a boat that's retiring.
fn work(edit ferry: Ferry, edit piers: [Pier], round: Round?, all_rounds: [Round], seconds: F32) {
  proved require is_in_port_order(piers)
  proved require round is none or ferry.route is not none
  claim has_same_queues(piers, old piers)
  claim every vehicle: Vehicle {
    places_of(vehicle, [ferry], piers) == places_of(vehicle, [old ferry], old piers)
  }

  claim before load(_, _, worked, known) { worked == round and known == all_rounds }

  is_finished = round is none and ferry.deck.is_empty()
  is_ready = ferry.seconds_in_phase > shortest_stay
    and ferry.slack.all(slack => slack == 0)
    and piers[Int(ferry.port())].is_clear()
  match ferry.phase {
    :sailing if is_finished => ferry.begin(:leaving)
    :sailing => sail(edit ferry, edit piers, seconds)
    :unloading if is_ready and is_finished => ferry.begin(:leaving)
    :unloading if is_ready => load(edit ferry, edit piers[Int(ferry.port())], round, all_rounds)
    :loading if is_ready => ferry.cast_off()
    else => {}
  }
}

fn sail(edit ferry: Ferry, edit piers: [Pier], seconds: F32) {
  proved require ferry.phase == :sailing and is_in_port_order(piers)
  claim has_same_queues(piers, old piers)
  claim every vehicle: Vehicle {
    places_of(vehicle, [ferry], piers) == places_of(vehicle, [old ferry], old piers)
  }

  if ferry.voyage.along > clear_distance { piers[Int(ferry.deck.port())].release_berth(ferry.id) }

  edit pier = piers[Int(ferry.port())]
  is_near = ferry.voyage.to_go() < hailing_distance
  ferry.voyage.step(seconds, if is_near { pier.request_berth(ferry.id) } else { 0 })
  if ferry.voyage.is_over() { pier.unload(edit ferry) }
}

// Changes of boat are only planned at ports on the round. A vehicle may still ride to its own
// island off the round, since the boat has promised that call already.
fn load(
  edit ferry: Ferry,
  edit pier: Pier,
  worked: Round?,
  all_rounds: [Round],
) -> ignorable List<Decision> {
  proved require ferry.phase == :unloading and ferry.port() == pier.port
  proved require pier.boarding.is_empty()
  proved require worked is none or ferry.route is not none
  claim loses_nobody(pier, ferry, old pier, old ferry)

  // A boat that's being sold takes nobody on. Any other considers the whole queue.
  claim if worked is none { identical(pier, old pier) and ferry.deck == old ferry.deck }
  claim if worked is some(round) {
    result.map(decision => decision.vehicle) == old pier.queue.vehicles
      and every decision in result {
        is_routed(decision, pier.port, ferry.deck.itinerary[1..], round, all_rounds)
      }
  }

  ferry.begin(:loading)
  round = worked else return []
  ferry.plan_calls(round)
  onward = ferry.deck.itinerary[1..].filter(port => round.has(port))
  connections = rounds.connections(pier.port, onward, all_rounds)
  decisions = pier.load(edit ferry, connections)
  prove every decision in decisions {
    is_routed(decision, pier.port, ferry.deck.itinerary[1..], round, all_rounds)
  } by {
    routing(decision, pier.port, ferry.deck.itinerary[1..], round, all_rounds, connections)
  }

  decisions
}

// A vehicle is only told "not this way" if the boat won't call at its island, and no port of the
// round would leave it with a boat fewer to take. If it sails, it's to one of those.
spec fn is_routed(
  decision: Decision,
  here: Port,
  calls: [Port],
  round: Round,
  all_rounds: [Round],
) -> Bool {
  home = decision.vehicle.destination
  is_its_way = calls.has(home) or round.any(port => rounds.is_nearer(port, here, home, all_rounds))
  match decision.verdict {
    :not_this_way => not is_its_way
    :refused(_) => is_its_way
    :board(_, rider) if calls.has(home) => rider.port == home
    :board(_, rider) =>
      round.has(rider.port) and rounds.is_nearer(rider.port, here, home, all_rounds)
  }
}
