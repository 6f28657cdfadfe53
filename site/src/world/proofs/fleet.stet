part of fleet

proof fn routing(
  decision: Decision,
  here: Port,
  calls: [Port],
  round: Round,
  all_rounds: [Round],
  connections: Connections,
) {
  spec home = decision.vehicle.destination

  require every port in round { calls.has(port) }
  require connections.get(home) == calls
    .filter(port => round.has(port))
    .first_where(port => rounds.is_nearer(port, here, home, all_rounds))
  require loader.is_directed(decision, calls, connections)

  claim is_routed(decision, here, calls, round, all_rounds)
}
