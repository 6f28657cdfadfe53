// The loader, who walks down the queue and gives each vehicle a lane, or a reason why there's none.
import ./deck { Deck }
import ./lane { Lane, Rider, can_all_leave }
import ./ports { Port }
import ./vehicles { Vehicle }

part proofs/loader

// A vehicle that isn't going this way is waiting for some other boat, and isn't being refused.
pub type Verdict = board(lane: Size, rider: Rider) | no_room | would_trap | not_this_way

pub data Decision { vehicle: Vehicle, verdict: Verdict }

pub fn Decision.is_boarding(self) -> Bool { @verdict is :board(_, _) }

// For each destination that the rounds lead to by this boat, the port at which to get off. A
// vehicle only goes by these if the boat won't call at its own island.
pub type Connections = Map<Port, Port>

spec fn booking(deck: Deck, connections: Connections, vehicle: Vehicle) -> Rider? {
  deck.book(vehicle, connections.get(vehicle.destination))
}

pub spec fn meters_given(decisions: [Decision], lane: Int) -> Int {
  decisions.sum(decision => match decision.verdict {
    :board(given, rider) if given == lane => rider.meters()
    else => 0
  })
}

// Whether a lane is long enough for a rider, once it has taken its share of those who are `ahead`.
spec fn has_room(deck: Deck, ahead: [Decision], lane: Int, rider: Rider) -> Bool {
  meters_given(ahead, lane) + rider.meters() <= deck.lanes[lane].free_meters()
}

spec fn can_take(deck: Deck, ahead: [Decision], lane: Int, rider: Rider) -> Bool {
  has_room(deck, ahead, lane, rider)
    and can_all_leave(deck.lanes[lane].with_rider(rider, deck.ramp()))
}

// A rider boards if any of the first `lane_count` lanes can take them. If none can, the reason is
// true.
spec fn is_owed(
  verdict: Verdict,
  rider: Rider,
  ahead: [Decision],
  deck: Deck,
  lane_count: Int,
) -> Bool {
  match verdict {
    :board(lane, boarder) =>
      boarder == rider and lane < lane_count and can_take(deck, ahead, lane, rider)
    :no_room => every lane in 0..lane_count { not has_room(deck, ahead, lane, rider) }
    :would_trap => (any lane in 0..lane_count { has_room(deck, ahead, lane, rider) })
      and every lane in 0..lane_count { not can_take(deck, ahead, lane, rider) }
    :not_this_way => false
  }
}

// A verdict depends on those who are ahead in the queue, and not at all on those behind. So a
// newcomer never takes a place that an earlier vehicle could have had.
pub spec fn is_fair(
  decision: Decision,
  ahead: [Decision],
  deck: Deck,
  connections: Connections,
) -> Bool {
  rider = booking(deck, connections, decision.vehicle) else return decision.verdict is :not_this_way
  is_owed(decision.verdict, rider, ahead, deck, deck.lanes.size)
}

// Whether a verdict fits a boat that's going to make these calls. It's going a vehicle's way if it
// calls at the vehicle's own island, or else at its place to change, and takes it just there.
pub spec fn is_directed(decision: Decision, calls: [Port], connections: Connections) -> Bool {
  home = decision.vehicle.destination
  stop = if calls.has(home) { some(home) } else { connections.get(home) }
  is_its_way = stop is some(port) and calls.has(port)
  match decision.verdict {
    :board(_, rider) => is_its_way and rider.port == stop
    :no_room | :would_trap => is_its_way
    :not_this_way => not is_its_way
  }
}

pub spec fn is_overtaken(earlier: Decision, later: Decision) -> Bool {
  later.is_boarding()
    and not earlier.is_boarding()
    and earlier.vehicle.destination == later.vehicle.destination
    and earlier.vehicle.kind.meters <= later.vehicle.kind.meters
}

// Decides who sails, from the front of the queue to the back.
pub fn decide(deck: Deck, queue: [Vehicle], connections: Connections) -> List<Decision> {
  claim result.map(decision => decision.vehicle) == queue
  claim every i in 0..result.size { is_fair(result[i], result[..i], deck, connections) }
  claim every decision in result { is_directed(decision, deck.itinerary[1..], connections) }
  claim every lane in 0..deck.lanes.size {
    meters_given(result, lane) <= deck.lanes[lane].free_meters()
  }

  claim every later in 0..result.size {
    every earlier in 0..later { not is_overtaken(result[earlier], result[later]) }
  } by {
    nobody_is_overtaken(result, deck, connections)
  }

  claim every decision in result {
    if decision.verdict is :board(lane, rider) {
      lane < deck.lanes.size and deck.lanes[lane].admits(rider, deck.ramp())
    }
  }

  // Even the choice of lane is made without looking at those behind.
  claim every i in 0..result.size {
    result[i].verdict == consider(deck, result[..i], queue[i], connections)
  }

  var decisions = List<Decision>()
  for vehicle in queue {
    // Each verdict is settled before the next vehicle is looked at, and is never changed.
    invariant every i in 0..decisions.size {
      is_fair(decisions[i], decisions[..i], deck, connections)
    }

    invariant every i in 0..decisions.size {
      decisions[i].verdict == consider(deck, decisions[..i], queue[i], connections)
    }

    decisions.push(Decision { vehicle, verdict: consider(deck, decisions, vehicle, connections) })
  }

  decisions
}

// The verdict on one vehicle. This is never told who's behind it.
fn consider(deck: Deck, ahead: [Decision], vehicle: Vehicle, connections: Connections) -> Verdict {
  rider = deck.book(vehicle, connections.get(vehicle.destination)) else return :not_this_way
  find_lane(deck, ahead, rider)
}

// Of the lanes that can take the rider, this prefers the least mixed, and then the tightest fit.
fn find_lane(deck: Deck, ahead: [Decision], rider: Rider) -> Verdict {
  claim is_owed(result, rider, ahead, deck, deck.lanes.size)

  var verdict = Verdict.no_room, best = (0, 0)
  for i, lane in deck.lanes {
    given = boarders(ahead, i)
    free = lane.free_meters() - given.sum(other => other.meters())
    if free < rider.meters() { continue }
    if not lane.admits(rider, deck.ramp()) {
      if verdict is :no_room { verdict = :would_trap }
      continue
    }

    cost = (mixing(lane.riders + given, rider), free)
    if verdict is not :board(_, _) or cost < best { (verdict, best) = (:board(i, rider), cost) }
  }

  verdict
}

// A lane that's all for one port empties at once, and is then open to anyone. So the loader would
// rather add to such a lane than start an empty one, and would rather do that than mix ports.
fn mixing(others: [Rider], rider: Rider) -> Int {
  if others.is_empty() { 1 } else if others.any(other => other.call == rider.call) { 0 } else { 2 }
}

// Those who were given this lane.
pub fn boarders(decisions: [Decision], lane: Int) -> List<Rider> {
  claim result.sum(rider => rider.meters()) == meters_given(decisions, lane)
  claim result.size == decisions.count(it => it.verdict is :board(given, _) and given == lane)
  claim every decision in decisions {
    if decision.verdict is :board(given, rider) and given == lane { result.has(rider) }
  }

  claim every vehicle: Vehicle {
    result.count(rider => rider.vehicle == vehicle) == decisions.count(
      it => it.verdict is :board(given, rider) and given == lane and rider.vehicle == vehicle
    )
  }

  decisions.filter_map(decision => match decision.verdict {
    :board(given, rider) if given == lane => rider
    else => none
  })
}
