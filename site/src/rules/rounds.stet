// The rounds that the player draws, and how islanders find their way by them.
import ./loader { Connections }
import ./ports { Port }

part proofs/rounds

// A round calls at each of its ports once, and then starts again.
pub type Round = List<Port>
  where it.size >= 2 and it.all(port => it.count(other => other == port) == 1)

// The port to sail to from this one. A boat that isn't on the round yet joins it at its start.
pub fn next_port(round: Round, port: Port) -> Port {
  at = round.find(port) else return round[0]
  round[(at + 1) % round.size]
}

// The calls of one whole lap, for a boat that sets off from this port.
pub fn lap_after(round: Round, port: Port) -> List<Port> {
  claim is_permutation(result, round)

  first = (round.find(port) else -1) + 1
  round[first..] + round[..first]
}

// Whether the rounds can take a vehicle from a port to its destination by at most this many boats.
spec fn can_reach(destination: Port, from: Port, boats: Int, rounds: [Round]) -> Bool {
  if boats <= 0 { return boats == 0 and from == destination }
  can_reach(destination, from, boats - 1, rounds) or any round in rounds {
    round.has(from) and any port in round { can_reach(destination, port, boats - 1, rounds) }
  }
}

// Whether that many boats are the fewest that can.
spec fn takes(destination: Port, from: Port, boats: Int, rounds: [Round]) -> Bool {
  can_reach(destination, from, boats, rounds)
    and not can_reach(destination, from, boats - 1, rounds)
}

// The fewest boats that take a vehicle to the destination, from each port that has a way there.
pub fn rides_to(destination: Port, rounds: [Round]) -> Map<Port, Int> {
  claim every port: Port {
    every boats: Int {
      (result.get(port) == boats) == takes(destination, port, boats, rounds)
    }
  }

  claim terminates

  var rides = Map<Port, Int>(), count = 0
  rides[destination] = 0
  while rides.any((_, boats) => boats == count) {
    decreases Port.all.count(port => (rides.get(port) else count) >= count)
    invariant count >= 0 and is_counted_to(count, rides, destination, rounds)

    spec before = rides
    for i, round in rounds {
      invariant is_extended(rides, before, count, rounds[..i])

      if round.any(port => rides.get(port) == count) { reach(edit rides, round, count + 1) }
    }

    proof one_more_boat(count, before, rides, destination, rounds)
    count += 1
  }

  proof all_are_counted(count, rides, destination, rounds)
  rides
}

// Gives this count to each port of a round that hasn't one yet.
fn reach(edit rides: Map<Port, Int>, round: Round, count: Int) {
  claim every port: Port {
    before = (old rides).get(port)
    rides.get(port) == if round.has(port) { some(before else count) } else { before }
  }

  for port in round { _ = rides.get_or_insert(port, count) }
}

// Whether any number of boats can take a vehicle from one port to the other.
pub spec fn is_linked(from: Port, to: Port, rounds: [Round]) -> Bool {
  any boats: Int { takes(to, from, boats, rounds) }
}

pub fn has_way(from: Port, to: Port, rounds: [Round]) -> Bool {
  claim result == is_linked(from, to, rounds)

  rides_to(to, rounds).has(from)
}

// Whether a journey that's broken at this port still takes the fewest boats.
pub spec fn is_change(port: Port, from: Port, to: Port, rounds: [Round]) -> Bool {
  port != from and port != to and any fewest: Int {
    takes(to, from, fewest, rounds) and any before: Int {
      takes(port, from, before, rounds) and takes(to, port, fewest - before, rounds)
    }
  }
}

// Whether a vehicle might change boats at this port, on its way between two others.
pub fn might_change_at(port: Port, from: Port, to: Port, rounds: [Round]) -> Bool {
  claim result == is_change(port, from, to, rounds)

  if port == from or port == to { return false }
  rides = rides_to(to, rounds)
  fewest = rides.get(from) else return false
  before = rides_to(port, rounds).get(from) else return false
  rides.get(port) == fewest - before
}

// Whether a vehicle that went from `here` to `port` would then need one boat fewer.
pub spec fn is_nearer(port: Port, here: Port, destination: Port, rounds: [Round]) -> Bool {
  any boats: Int {
    takes(destination, here, boats, rounds) and takes(destination, port, boats - 1, rounds)
  }
}

// A vehicle that has a way is never stranded: some round calls at its pier and at a nearer port.
pub proof fn some_round_is_nearer(here: Port, destination: Port, boats: Int, rounds: [Round]) {
  require here != destination and takes(destination, here, boats, rounds)
  claim any round in rounds {
    round.has(here) and any port in round { is_nearer(port, here, destination, rounds) }
  }
}

// Where vehicles from `here` should get off a boat that's going on to these ports. They only take a
// boat that leaves them with fewer rides to go, so nobody is sent in circles.
pub fn connections(here: Port, onward: [Port], rounds: [Round]) -> Connections {
  claim every destination: Port {
    result.get(destination)
      == onward.first_where(port => is_nearer(port, here, destination, rounds))
  }

  var found = Connections()
  for i, destination in Port.all {
    invariant every to: Port {
      found.get(to)
        == if Int(to) < i {
          onward.first_where(port => is_nearer(port, here, to, rounds))
        } else {
          none
        }
    }

    if place_to_change(here, onward, destination, rounds) is some(port) {
      found[destination] = port
    }
  }

  found
}

fn place_to_change(here: Port, onward: [Port], destination: Port, rounds: [Round]) -> Port? {
  claim result == onward.first_where(port => is_nearer(port, here, destination, rounds))

  rides = rides_to(destination, rounds)
  rides_from_here = try rides.get(here)
  onward.first_where(port => rides.get(port) == rides_from_here - 1)
}
