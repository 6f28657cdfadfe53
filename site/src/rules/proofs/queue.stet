part of queue

proof fn those_left_keep_order(decisions: [Decision], joined: [Vehicle]) {
  require keeps_order(decisions.map(it => it.vehicle), joined)
  claim keeps_order(decisions.filter(it => not it.is_boarding()).map(it => it.vehicle), joined)

  if decisions.size > 0 and joined.size > 0 {
    earlier = joined[..joined.size - 1]
    if keeps_order(decisions.map(it => it.vehicle), earlier) {
      those_left_keep_order(decisions, earlier)
    } else {
      those_left_keep_order(decisions[..decisions.size - 1], earlier)
    }
  }
}
