// The loader, who walks down the queue and gives each vehicle a lane, or a reason why there's none.
import ./deck { Deck }
import ./lane { Lane, Rider, can_all_leave }
import ./packing
import ./ports { Port }
import ./vehicles { Kind, Vehicle, is_one_trip }

part proofs/loader

// Why a vehicle is left behind. No lane has the length, or each that has would trap someone.
pub type Refusal = no_room | would_trap

// A vehicle that isn't going this way is waiting for some other boat, and isn't being refused.
pub type Verdict = board(lane: Size, rider: Rider) | refused(Refusal) | not_this_way

pub data Decision { vehicle: Vehicle, verdict: Verdict }

pub fn Decision.is_boarding(self) -> Bool { @verdict is :board(_, _) }
pub fn Decision.is_refused(self) -> Bool { @verdict is :refused(_) }

// For each destination that the rounds lead to by this boat, the port at which to get off. A
// vehicle only goes by these if the boat won't call at its own island.
pub type Connections = Map<Port, Port>

// The places in a queue, from `start` up to `end`, of a party that takes one turn between them.
pub data Span { start: Size = 0, end: Size = 0 } where start <= end

pub spec fn Span.covers(self, place: Int) -> Bool { @start <= place < @end }

spec fn booking(deck: Deck, connections: Connections, vehicle: Vehicle) -> Rider? {
  deck.book(vehicle, connections.get(vehicle.destination))
}

pub spec fn meters_given(decisions: [Decision], lane: Int) -> Int {
  decisions.sum(decision => match decision.verdict {
    :board(given, rider) if given == lane => rider.meters()
    else => 0
  })
}

// Whether a lane is long enough for a rider, once it has taken its share of those who are `ahead`.
spec fn has_room(deck: Deck, ahead: [Decision], lane: Int, rider: Rider) -> Bool {
  meters_given(ahead, lane) + rider.meters() <= deck.lanes[lane].free_meters()
}

spec fn can_take(deck: Deck, ahead: [Decision], lane: Int, rider: Rider) -> Bool {
  has_room(deck, ahead, lane, rider)
    and can_all_leave(deck.lanes[lane].with_rider(rider, deck.ramp()))
}

// A rider boards if any of the first `lane_count` lanes can take them. If none can, the reason is
// true.
spec fn is_right_verdict(
  verdict: Verdict,
  rider: Rider,
  ahead: [Decision],
  deck: Deck,
  lane_count: Int,
) -> Bool {
  match verdict {
    :board(lane, boarder) =>
      boarder == rider and lane < lane_count and can_take(deck, ahead, lane, rider)
    :refused(:no_room) => every lane in 0..lane_count { not has_room(deck, ahead, lane, rider) }
    :refused(:would_trap) => (any lane in 0..lane_count { has_room(deck, ahead, lane, rider) })
      and every lane in 0..lane_count { not can_take(deck, ahead, lane, rider) }
    :not_this_way => false
  }
}

// A verdict depends on those who are ahead in the queue, and not at all on those behind. So a
// newcomer never takes a place that an earlier vehicle could have had.
pub spec fn is_fair(
  decision: Decision,
  ahead: [Decision],
  deck: Deck,
  connections: Connections,
) -> Bool {
  rider = booking(deck, connections, decision.vehicle) else return decision.verdict is :not_this_way
  is_right_verdict(decision.verdict, rider, ahead, deck, deck.lanes.size)
}

// Whether a party's vehicles could be given these lanes by length alone, beside those who are
// aboard and those who are `ahead`.
spec fn has_length(lanes: [Size], party: [Vehicle], ahead: [Decision], deck: Deck) -> Bool {
  lanes.size == party.size
    and (every lane in lanes { lane < deck.lanes.size })
    and every lane in 0..deck.lanes.size {
      meters_given(ahead, lane) + packing.share(lane, lanes, party.map(it => it.kind))
        <= deck.lanes[lane].free_meters()
    }
}

// Whether everyone could still leave if these lanes had riders who leave when this one does.
spec fn traps_nobody(lanes: [Size], rider: Rider, deck: Deck) -> Bool {
  every lane in lanes {
    can_all_leave(deck.lanes[lane].with_rider(rider, deck.ramp()))
  }
}

// A party all sails if there's any way to park it all. Otherwise it's all left, with the true
// reason.
pub spec fn is_fair_to_party(
  turn: [Decision],
  party: [Vehicle],
  ahead: [Decision],
  deck: Deck,
  connections: Connections,
) -> Bool {
  leader = party.first() else return true
  rider = booking(deck, connections, leader)
    else return every decision in turn { decision.verdict is :not_this_way }
  is_long_enough = any lanes: List<Size> { has_length(lanes, party, ahead, deck) }
  is_parkable = any lanes: List<Size> {
    has_length(lanes, party, ahead, deck) and traps_nobody(lanes, rider, deck)
  }

  every decision in turn {
    match decision.verdict {
      :board(_, boarder) => is_parkable and boarder.call == rider.call
      :refused(:would_trap) => is_long_enough and not is_parkable
      :refused(:no_room) => not is_long_enough
      :not_this_way => false
    }
  }
}

// Whether each vehicle has had a fair turn at its place in the queue, alone or with its party.
pub spec fn is_fair_to_all(
  decisions: [Decision],
  queue: [Vehicle],
  span: Span,
  deck: Deck,
  connections: Connections,
) -> Bool {
  (start, end) = (span.start, span.end)
  decisions.map(decision => decision.vehicle) == queue
    and end <= queue.size
    and is_fair_to_party(
      decisions[start..end],
      queue[start..end],
      decisions[..start],
      deck,
      connections,
    )
    and every i, decision in decisions {
      if decision.is_boarding() or not span.covers(i) {
        is_fair(decision, decisions[..i], deck, connections)
      }
    }
}

// Whether a verdict fits a boat that's going to make these calls. It's going a vehicle's way if it
// calls at the vehicle's own island, or else at its place to change, and takes it just there.
pub spec fn is_directed(decision: Decision, calls: [Port], connections: Connections) -> Bool {
  home = decision.vehicle.destination
  stop = if calls.has(home) { some(home) } else { connections.get(home) }
  is_its_way = stop is some(port) and calls.has(port)
  match decision.verdict {
    :board(_, rider) => is_its_way and rider.port == stop
    :refused(_) => is_its_way
    :not_this_way => not is_its_way
  }
}

spec fn is_overtaken(earlier: Decision, later: Decision) -> Bool {
  later.is_boarding()
    and not earlier.is_boarding()
    and earlier.vehicle.destination == later.vehicle.destination
    and earlier.vehicle.kind.meters <= later.vehicle.kind.meters
}

// Whether nobody who's on their own watches a vehicle from behind them sail, if it's going the same
// way and is no shorter.
pub spec fn has_no_overtaking(decisions: [Decision], span: Span) -> Bool {
  every later in 0..decisions.size {
    every earlier in 0..later {
      span.covers(earlier) or not is_overtaken(decisions[earlier], decisions[later])
    }
  }
}

// Whether no lane has been given more than it has free.
spec fn is_within_lanes(decisions: [Decision], deck: Deck) -> Bool {
  every lane in 0..deck.lanes.size {
    meters_given(decisions, lane) <= deck.lanes[lane].free_meters()
  }
}

// Whether all who are boarding are booked on this boat, to lanes that have the room and admit them.
pub spec fn can_be_parked(decisions: [Decision], deck: Deck) -> Bool {
  is_within_lanes(decisions, deck) and every decision in decisions {
    if decision.verdict is :board(lane, rider) {
      rider == deck.book(decision.vehicle, rider.port)
        and lane < deck.lanes.size
        and deck.lanes[lane].admits(rider, deck.ramp())
    }
  }
}

// Decides who sails, from the front of the queue to the back.
pub fn decide(
  deck: Deck,
  queue: [Vehicle],
  span: Span,
  connections: Connections,
) -> List<Decision> {
  proved require span.end <= queue.size and is_one_trip(queue[span.start..span.end])
  claim is_fair_to_all(result, queue, span, deck, connections)
  claim every decision in result { is_directed(decision, deck.itinerary[1..], connections) }
  claim can_be_parked(result, deck)
  claim has_no_overtaking(result, span) by { nobody_is_overtaken(result, span, deck, connections) }

  // Even the choice of lane is made without looking at those behind.
  claim every i in 0..result.size {
    span.covers(i) or result[i].verdict == consider(deck, result[..i], queue[i], connections)
  }

  claim result[span.start..span.end]
    == consider_party(deck, result[..span.start], queue[span.start..span.end], connections)

  var decisions = List<Decision>()
  consider_each(edit decisions, deck, queue[..span.start], connections)
  decisions.append(consider_party(deck, decisions, queue[span.start..span.end], connections))
  consider_each(edit decisions, deck, queue[span.end..], connections)
  decisions
}

// Gives each of these vehicles a turn of its own.
fn consider_each(
  edit decisions: List<Decision>,
  deck: Deck,
  vehicles: [Vehicle],
  connections: Connections,
) {
  proved require is_within_lanes(decisions, deck)
  spec first = old decisions.size
  claim decisions.size == first + vehicles.size and decisions[..first] == old decisions
  claim is_within_lanes(decisions, deck)
  claim every i in first..decisions.size {
    decisions[i].vehicle == vehicles[i - first]
      and decisions[i].verdict == consider(deck, decisions[..i], vehicles[i - first], connections)
  }

  claim every i in first..decisions.size {
    is_fair(decisions[i], decisions[..i], deck, connections)
  }

  for k, vehicle in vehicles {
    // Each verdict is settled before the next vehicle is looked at, and is never changed.
    invariant decisions.size == first + k and decisions[..first] == old decisions

    decisions.push(Decision { vehicle, verdict: consider(deck, decisions, vehicle, connections) })
  }
}

// The verdict on one vehicle. This is never told who's behind it.
fn consider(deck: Deck, ahead: [Decision], vehicle: Vehicle, connections: Connections) -> Verdict {
  rider = deck.book(vehicle, connections.get(vehicle.destination)) else return :not_this_way
  find_lane(deck, ahead, rider)
}

// Of the lanes that can take the rider, this prefers the least mixed, and then the tightest fit.
fn find_lane(deck: Deck, ahead: [Decision], rider: Rider) -> Verdict {
  claim is_right_verdict(result, rider, ahead, deck, deck.lanes.size)

  var verdict = Verdict.refused(:no_room), best = (0, 0)
  for i, lane in deck.lanes {
    given = boarders(ahead, i)
    free = lane.free_meters() - given.sum(other => other.meters())
    if free < rider.meters() { continue }
    if not lane.admits(rider, deck.ramp()) {
      if verdict is :refused(:no_room) { verdict = :refused(:would_trap) }
      continue
    }

    cost = (mixing(lane.riders + given, rider), free)
    if verdict is not :board(_, _) or cost < best { (verdict, best) = (:board(i, rider), cost) }
  }

  verdict
}

// The verdicts on a party. This is never told who's behind it either.
fn consider_party(
  deck: Deck,
  ahead: [Decision],
  party: [Vehicle],
  connections: Connections,
) -> List<Decision> {
  proved require is_one_trip(party) and is_within_lanes(ahead, deck)
  claim result.size == party.size and every k, it in result { it.vehicle == party[k] }
  claim is_fair_to_party(result, party, ahead, deck, connections)
  claim every decision in result { is_directed(decision, deck.itinerary[1..], connections) }
  claim is_within_lanes(ahead + result, deck)
  claim every k, decision in result {
    if decision.is_boarding() { is_fair(decision, ahead + result[..k], deck, connections) }
  }

  leader = party.first() else return []
  rider = deck.book(leader, connections.get(leader.destination))
    else return tell_all(party, :not_this_way)
  kinds = party.map(vehicle => vehicle.kind)
  free = room_left(deck, ahead)
  prove every lanes: List<Size> {
    packing.is_packing(lanes, kinds, free) == has_length(lanes, party, ahead, deck)
  }

  lanes = find_lanes(deck, ahead, kinds, free, rider) else {
    is_long_enough = packing.can_pack(kinds, free)
    return tell_all(party, :refused(if is_long_enough { :would_trap } else { :no_room }))
  }

  turn = call_aboard(party, lanes, rider)
  prove every k, decision in turn { is_fair(decision, ahead + turn[..k], deck, connections) } by {
    has_its_lane(turn, k, ahead, rider, deck, connections)
  }

  turn
}

// How many meters each lane has, once it has taken its share of those who are `ahead`.
fn room_left(deck: Deck, ahead: [Decision]) -> List<Size> {
  proved require is_within_lanes(ahead, deck)
  claim result.size == deck.lanes.size
  claim every i, lane in deck.lanes { result[i] == lane.free_meters() - meters_given(ahead, i) }

  List.filled_by(
    deck.lanes.size,
    i => Size(deck.lanes[i].free_meters() - boarders(ahead, i).sum(it => it.meters())),
  )
}

// A party's vehicles all leave when this rider does, so a lane that admits it would admit any of
// them. They prefer the same lanes as it would alone.
fn find_lanes(
  deck: Deck,
  ahead: [Decision],
  kinds: [Kind],
  free: [Size],
  rider: Rider,
) -> List<Size>? {
  proved require free.size == deck.lanes.size
  claim if result is some(found) {
    packing.is_packing(found, kinds, free) and traps_nobody(found, rider, deck)
  }

  claim if result is none {
    every lanes: List<Size> {
      not (packing.is_packing(lanes, kinds, free) and traps_nobody(lanes, rider, deck))
    }
  }

  choices = packing.all_lanes(free.size)
    .filter(i => deck.lanes[i].admits(rider, deck.ramp()))
    .sorted_by(i => (mixing(deck.lanes[i].riders + boarders(ahead, i), rider), free[i]))
  packing.pack(kinds, free, choices)
}

// Gives each of a party its lane, and books it to leave when this rider does.
fn call_aboard(party: [Vehicle], lanes: [Size], rider: Rider) -> List<Decision> {
  proved require lanes.size == party.size
  claim result.size == party.size and every k, vehicle in party {
    result[k] == Decision { vehicle, verdict: :board(lanes[k], Rider { ..rider, vehicle }) }
  }

  claim every lane: Int {
    meters_given(result, lane) == packing.share(lane, lanes, party.map(it => it.kind))
  }

  List.filled_by(party.size, k => {
    Decision { vehicle: party[k], verdict: :board(lanes[k], Rider { ..rider, vehicle: party[k] }) }
  })
}

fn tell_all(party: [Vehicle], verdict: Verdict) -> List<Decision> {
  party.map(vehicle => Decision { vehicle, verdict })
}

// A lane that's all for one port empties at once, and is then open to anyone. So the loader would
// rather add to such a lane than start an empty one, and would rather do that than mix ports.
fn mixing(others: [Rider], rider: Rider) -> Int {
  if others.is_empty() { 1 } else if others.any(other => other.call == rider.call) { 0 } else { 2 }
}

// Those who were given this lane.
pub fn boarders(decisions: [Decision], lane: Int) -> List<Rider> {
  claim result.sum(rider => rider.meters()) == meters_given(decisions, lane)
  claim result.size == decisions.count(it => it.verdict is :board(given, _) and given == lane)
  claim every decision in decisions {
    if decision.verdict is :board(given, rider) and given == lane { result.has(rider) }
  }

  claim every vehicle: Vehicle {
    result.count(rider => rider.vehicle == vehicle) == decisions.count(
      it => it.verdict is :board(given, rider) and given == lane and rider.vehicle == vehicle
    )
  }

  decisions.filter_map(decision => match decision.verdict {
    :board(given, rider) if given == lane => rider
    else => none
  })
}
