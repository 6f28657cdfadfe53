part of loader

proof fn nobody_is_overtaken(
  decisions: [Decision],
  span: Span,
  deck: Deck,
  connections: Connections,
) {
  require every i, decision in decisions {
    if decision.is_boarding() or not span.covers(i) {
      is_fair(decision, decisions[..i], deck, connections)
    }
  }

  claim has_no_overtaking(decisions, span)

  prove every later in 0..decisions.size {
    every earlier in 0..later {
      span.covers(earlier) or not is_overtaken(decisions[earlier], decisions[later])
    }
  } by {
    if decisions[later].is_boarding() and not span.covers(earlier) {
      not_overtaken(decisions, earlier, later, deck, connections)
    }
  }
}

// The lane that the later vehicle was given would have taken the earlier one too.
proof fn not_overtaken(
  decisions: [Decision],
  earlier: Int,
  later: Int,
  deck: Deck,
  connections: Connections,
) {
  require 0 <= earlier < later < decisions.size
  require is_fair(decisions[earlier], decisions[..earlier], deck, connections)
  require is_fair(decisions[later], decisions[..later], deck, connections)
  claim not is_overtaken(decisions[earlier], decisions[later])

  if is_overtaken(decisions[earlier], decisions[later])
      and decisions[later].verdict is :board(lane, sailed)
      and booking(deck, connections, decisions[earlier].vehicle) is some(left) {
    // The two would leave together.
    prove left.call == sailed.call and left.exit == sailed.exit

    // The lane was no fuller at the earlier one's turn.
    prove meters_given(decisions[..earlier], lane) <= meters_given(decisions[..later], lane)
    prove deck.lanes[lane].admits(sailed, deck.ramp())
    prove deck.lanes[lane].admits(left, deck.ramp())
  }
}

// A lane that has room for its whole share of a party had room for each of them in turn.
proof fn has_its_lane(
  turn: [Decision],
  k: Int,
  ahead: [Decision],
  leader: Rider,
  deck: Deck,
  connections: Connections,
) {
  require 0 <= k < turn.size and is_within_lanes(ahead + turn, deck)
  require booking(deck, connections, leader.vehicle) == leader
  require turn[k].vehicle.destination == leader.vehicle.destination
  require turn[k].verdict is :board(lane, rider)
    and rider == Rider { ..leader, vehicle: turn[k].vehicle }
    and lane < deck.lanes.size
    and deck.lanes[lane].admits(leader, deck.ramp())
  claim is_fair(turn[k], ahead + turn[..k], deck, connections)

  if turn[k].verdict is :board(lane, rider) { prove deck.lanes[lane].admits(rider, deck.ramp()) }
}
