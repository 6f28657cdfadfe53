part of queue

proof fn those_left_keep_order(decisions: [Decision], waved_up: [Vehicle], joined: [Vehicle]) {
  require keeps_order(without(decisions.map(it => it.vehicle), waved_up), joined)
  claim keeps_order(without(those_left(decisions), waved_up), joined)

  if decisions.last() is some(last) {
    rest = decisions[..decisions.size - 1]
    if waved_up.has(last.vehicle) {
      those_left_keep_order(rest, waved_up, joined)
    } else if joined.size > 0 {
      earlier = joined[..joined.size - 1]
      if keeps_order(without(decisions.map(it => it.vehicle), waved_up), earlier) {
        those_left_keep_order(decisions, waved_up, earlier)
      } else {
        those_left_keep_order(rest, waved_up, earlier)
      }
    }
  }
}

proof fn others_keep_order(
  queue: [Vehicle],
  waved_up: [Vehicle],
  party: [Vehicle],
  joined: [Vehicle],
) {
  require keeps_order(without(queue, waved_up), joined)
  claim keeps_order(without(queue, waved_up + party), joined)

  if queue.last() is some(last) {
    rest = queue[..queue.size - 1]
    if waved_up.has(last) {
      others_keep_order(rest, waved_up, party, joined)
    } else if joined.size > 0 {
      earlier = joined[..joined.size - 1]
      if keeps_order(without(queue, waved_up), earlier) {
        others_keep_order(queue, waved_up, party, earlier)
      } else {
        others_keep_order(rest, waved_up, party, earlier)
      }
    }
  }
}

proof fn same_others(queue: [Vehicle], place: Int, party: [Vehicle], waved_up: [Vehicle]) {
  require 0 <= place <= queue.size and every vehicle in party { waved_up.has(vehicle) }
  claim without(queue[..place] + party + queue[place..], waved_up) == without(queue, waved_up)

  filter_none(party, it => not waved_up.has(it))
}

// How many times these decisions put a vehicle in one of the lanes before this one.
spec fn parked_before(lane: Int, decisions: [Decision], vehicle: Vehicle) -> Int {
  decisions.count(
    it => it.verdict is :board(given, rider) and given < lane and rider.vehicle == vehicle
  )
}

proof fn one_more_lane(lane: Int, decisions: [Decision], vehicle: Vehicle) {
  claim parked_before(lane + 1, decisions, vehicle)
    == parked_before(lane, decisions, vehicle) + decisions.count(
      it => it.verdict is :board(given, rider) and given == lane and rider.vehicle == vehicle
    )
}

proof fn all_sail_or_stay(decisions: [Decision], lanes: Int, vehicle: Vehicle) {
  require every decision in decisions {
    if decision.verdict is :board(lane, rider) {
      lane < lanes and rider.vehicle == decision.vehicle
    }
  }

  claim decisions.map(it => it.vehicle).count(it => it == vehicle)
    == parked_before(lanes, decisions, vehicle)
      + decisions
        .filter(it => not it.is_boarding())
        .map(it => it.vehicle)
        .count(it => it == vehicle)
}

spec fn those_left(decisions: [Decision]) -> [Vehicle] {
  decisions.filter(it => not it.is_boarding()).map(it => it.vehicle)
}

// Those who are left are those left ahead of a party, then all of it or none, then those behind.
proof fn party_sails_or_stays(decisions: [Decision], party: Span) {
  spec ahead = decisions[..party.start]
  spec turn = decisions[party.start..party.end]
  spec behind = decisions[party.end..]

  require party.end <= decisions.size
  require turn.all(it => it.is_boarding()) or turn.all(it => not it.is_boarding())

  claim those_left(decisions) == those_left(ahead) + those_left(turn) + those_left(behind)
  claim count_left(ahead) == those_left(ahead).size
  claim count_left(decisions[..party.end]) == those_left(ahead).size + those_left(turn).size
  claim those_left(turn)
    == if turn.all(it => it.is_boarding()) { [] } else { turn.map(it => it.vehicle) }

  prove decisions == ahead + turn + behind and decisions[..party.end] == ahead + turn
  if turn.all(it => it.is_boarding()) {
    filter_none(turn, it => not it.is_boarding())
  } else {
    filter_all(turn, it => not it.is_boarding())
  }
}

proof fn were_all_there(decisions: [Decision], queue: [Vehicle]) {
  require decisions.map(it => it.vehicle) == queue
  claim every vehicle in those_left(decisions) { queue.has(vehicle) }
}
