part of fleet

proof fn routing(
  decision: Decision,
  here: Port,
  calls: [Port],
  round: Round,
  all_rounds: [Round],
  connections: Connections,
) {
  spec home = decision.vehicle.destination

  require every port in round { calls.has(port) }
  require connections.get(home) == calls
    .filter(port => round.has(port))
    .first_where(port => rounds.is_nearer(port, here, home, all_rounds))
  require loader.is_directed(decision, calls, connections)

  claim is_routed(decision, here, calls, round, all_rounds)
}

proof fn sold_boats_are_empty(ferries: [Ferry]) {
  claim every vehicle: Vehicle {
    ferries.filter(ferry => not ferry.is_gone()).sum(ferry => ferry.deck.places_of(vehicle))
      == ferries.sum(ferry => ferry.deck.places_of(vehicle))
  }

  if ferries.size > 0 { sold_boats_are_empty(ferries[..ferries.size - 1]) }
}

// A vehicle that's in no place isn't in any queue.
pub proof fn is_in_no_queue(vehicle: Vehicle, ferries: [Ferry], piers: [Pier]) {
  require places_of(vehicle, ferries, piers) <= 0
  claim every pier in piers { not pier.queue.vehicles.has(vehicle) }
}
