part of queue

proof fn those_left_keep_order(decisions: [Decision], waved_up: [Vehicle], joined: [Vehicle]) {
  require keeps_order(without(decisions.map(it => it.vehicle), waved_up), joined)
  claim keeps_order(without(those_left(decisions), waved_up), joined)

  if decisions.last() is some(last) {
    rest = decisions[..decisions.size - 1]
    if waved_up.has(last.vehicle) {
      those_left_keep_order(rest, waved_up, joined)
    } else if joined.size > 0 {
      earlier = joined[..joined.size - 1]
      if keeps_order(without(decisions.map(it => it.vehicle), waved_up), earlier) {
        those_left_keep_order(decisions, waved_up, earlier)
      } else {
        those_left_keep_order(rest, waved_up, earlier)
      }
    }
  }
}

proof fn others_keep_order(
  queue: [Vehicle],
  waved_up: [Vehicle],
  party: [Vehicle],
  joined: [Vehicle],
) {
  require keeps_order(without(queue, waved_up), joined)
  claim keeps_order(without(queue, waved_up + party), joined)

  if queue.last() is some(last) {
    rest = queue[..queue.size - 1]
    if waved_up.has(last) {
      others_keep_order(rest, waved_up, party, joined)
    } else if joined.size > 0 {
      earlier = joined[..joined.size - 1]
      if keeps_order(without(queue, waved_up), earlier) {
        others_keep_order(queue, waved_up, party, earlier)
      } else {
        others_keep_order(rest, waved_up, party, earlier)
      }
    }
  }
}

proof fn same_others(queue: [Vehicle], place: Int, party: [Vehicle], waved_up: [Vehicle]) {
  require 0 <= place <= queue.size and every vehicle in party { waved_up.has(vehicle) }
  claim without(queue[..place] + party + queue[place..], waved_up) == without(queue, waved_up)

  filter_none(party, it => not waved_up.has(it))
}

// How many times these decisions put a vehicle in one of the lanes before this one.
spec fn parked_before(lane: Int, decisions: [Decision], vehicle: Vehicle) -> Int {
  decisions.count(
    it => it.verdict is :board(given, rider) and given < lane and rider.vehicle == vehicle
  )
}

proof fn all_sail_or_stay(decisions: [Decision], lanes: Int, vehicle: Vehicle) {
  require every decision in decisions {
    if decision.verdict is :board(lane, rider) {
      lane < lanes and rider.vehicle == decision.vehicle
    }
  }

  claim decisions.map(it => it.vehicle).count(it => it == vehicle)
    == parked_before(lanes, decisions, vehicle) + those_left(decisions).count(it => it == vehicle)
}

// Once those who are boarding have gone, a party's span has all of it, unless it's all boarding.
// Those on either side of it were on that side before.
proof fn party_is_left_whole(decisions: [Decision], queue: [Vehicle], span: Span) {
  spec turn = decisions[span.start..span.end]
  spec left = those_left(decisions)
  spec start = count_left(decisions[..span.start])
  spec end = count_left(decisions[..span.end])

  require span.end <= decisions.size and decisions.map(it => it.vehicle) == queue
  require turn.all(it => it.is_boarding()) or turn.all(it => not it.is_boarding())

  claim start <= end <= left.size
  claim every vehicle in left[..start] { queue[..span.start].has(vehicle) }
  claim every vehicle in left[end..] { queue[span.end..].has(vehicle) }
  claim if start == end {
    every vehicle in queue[span.start..span.end] {
      decisions.any(it => it.vehicle == vehicle and it.is_boarding())
    }
  } else {
    left[start..end] == queue[span.start..span.end]
  }

  party_sails_or_stays(decisions, span)
  were_all_there(decisions[..span.start], queue[..span.start])
  were_all_there(decisions[span.end..], queue[span.end..])
}

// Those who are left are those left ahead of a party, then all of it or none, then those behind.
proof fn party_sails_or_stays(decisions: [Decision], span: Span) {
  spec ahead = decisions[..span.start]
  spec turn = decisions[span.start..span.end]
  spec behind = decisions[span.end..]

  require span.end <= decisions.size
  require turn.all(it => it.is_boarding()) or turn.all(it => not it.is_boarding())

  claim those_left(decisions) == those_left(ahead) + those_left(turn) + those_left(behind)
  claim count_left(ahead) == those_left(ahead).size
  claim count_left(decisions[..span.end]) == those_left(ahead).size + those_left(turn).size
  claim those_left(turn)
    == if turn.all(it => it.is_boarding()) { [] } else { turn.map(it => it.vehicle) }

  prove decisions == ahead + turn + behind and decisions[..span.end] == ahead + turn
  if turn.all(it => it.is_boarding()) {
    filter_none(turn, it => not it.is_boarding())
  } else {
    filter_all(turn, it => not it.is_boarding())
  }
}

proof fn were_all_there(decisions: [Decision], queue: [Vehicle]) {
  require decisions.map(it => it.vehicle) == queue
  claim every vehicle in those_left(decisions) { queue.has(vehicle) }
}
