part of rounds

// Whether `rides` has just the ports that take at most `limit` boats, each with the right count.
spec fn is_counted_to(limit: Int, rides: Map<Port, Int>, to: Port, rounds: [Round]) -> Bool {
  every port: Port {
    match rides.get(port) {
      some(boats) => 0 <= boats <= limit and takes(to, port, boats, rounds)
      none => not can_reach(to, port, limit, rounds)
    }
  }
}

// Whether `rides` adds each port that shares one of these rounds with a port that has this count.
spec fn is_extended(
  rides: Map<Port, Int>,
  before: Map<Port, Int>,
  count: Int,
  rounds: [Round],
) -> Bool {
  every port: Port {
    is_next = any round in rounds {
      round.has(port) and any other in round { before.get(other) == count }
    }

    rides.get(port)
      == if is_next and not before.has(port) { some(count + 1) } else { before.get(port) }
  }
}

proof fn more_boats_do_too(to: Port, from: Port, few: Int, many: Int, rounds: [Round]) {
  require few <= many
  claim if can_reach(to, from, few, rounds) { can_reach(to, from, many, rounds) }

  if few < many and many > 0 { more_boats_do_too(to, from, few, many - 1, rounds) }
}

proof fn one_more_boat(
  count: Int,
  before: Map<Port, Int>,
  rides: Map<Port, Int>,
  to: Port,
  rounds: [Round],
) {
  require count >= 0 and is_counted_to(count, before, to, rounds)
  require is_extended(rides, before, count, rounds)
  claim is_counted_to(count + 1, rides, to, rounds)

  prove every port: Port {
    if before.get(port) is some(boats) and boats < count { can_reach(to, port, count - 1, rounds) }
  } by {
    more_boats_do_too(to, port, before[port], count - 1, rounds)
  }
}

// If no port takes just `count` boats, more boats reach no more ports.
proof fn no_farther(count: Int, rides: Map<Port, Int>, to: Port, boats: Int, rounds: [Round]) {
  require count >= 0 and is_counted_to(count, rides, to, rounds)
  require every port: Port { rides.get(port) != count }
  claim every port: Port {
    if can_reach(to, port, boats, rounds) { rides.has(port) }
  }

  if boats > 0 { no_farther(count, rides, to, boats - 1, rounds) }
  prove every port: Port {
    if rides.has(port) { can_reach(to, port, count - 1, rounds) }
  } by {
    more_boats_do_too(to, port, rides[port], count - 1, rounds)
  }
}

proof fn all_are_counted(count: Int, rides: Map<Port, Int>, to: Port, rounds: [Round]) {
  require count >= 0 and is_counted_to(count, rides, to, rounds)
  require every port: Port { rides.get(port) != count }
  claim every port: Port {
    every boats: Int { (rides.get(port) == boats) == takes(to, port, boats, rounds) }
  } by {
    no_farther(count, rides, to, boats, rounds)
  }
}
