// The rounds that the player draws, and how islanders find their way by them.
import ./loader { Connections }
import ./ports { Port }

// A round calls at each of its ports once, and then starts again.
pub type Round = List<Port>
  where it.size >= 2 and it.all(port => it.count(other => other == port) == 1)

// The port to sail to from this one. A boat that isn't on the round yet joins it at its start.
pub fn next_port(round: Round, port: Port) -> Port {
  at = round.find(port) else return round[0]
  round[(at + 1) % round.size]
}

// The fewest boats that take a vehicle to the destination, from each port that has a way there.
pub fn rides_to(destination: Port, rounds: [Round]) -> Map<Port, Int> {
  var rides = Map<Port, Int>()
  rides[destination] = 0
  for count in 0..rounds.size {
    for round in rounds {
      if not round.any(port => rides.get(port) == count) { continue }
      for port in round { _ = rides.get_or_insert(port, count + 1) }
    }
  }

  rides
}

pub fn has_way(from: Port, to: Port, rounds: [Round]) -> Bool { rides_to(to, rounds).has(from) }

// Where vehicles from `here` should get off a boat that's going on to these ports. They only take a
// boat that leaves them with fewer rides to go, so nobody is sent in circles.
pub fn connections(here: Port, onward: [Port], rounds: [Round]) -> Connections {
  var found = Connections()
  for destination in Port.all {
    rides = rides_to(destination, rounds)
    rides_from_here = rides.get(here) else continue
    if onward.first_where(port => rides.get(port) == rides_from_here - 1) is some(port) {
      found[destination] = port
    }
  }

  found
}
