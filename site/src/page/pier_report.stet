// What the page says about one pier.
import ../rules/ports { Port }
import ../rules/rounds
import ../world/line { Waiting }
import ../world/world { World }

pub table Wait | reason: Str {
  no_room      | "left behind, since no lane had the length"
  would_trap   | "left behind, since someone would be trapped"
  no_way       | "bound where no round can take them"
  newcomer     | "still to see a boat that's going their way"
}

pub data Queued {
  key id: Int,
  destination: Port,
  meters: Int,
  wait: Wait,
  is_in_party: Bool = false,
}

pub data PierReport {
  queue: List<Queued>,
  arrivals_to_go: Int,
  is_served: Bool,
  is_jammed: Bool,
  has_fair: Bool,
}

pub fn PierReport.of(seen: World, port: Port) -> PierReport {
  (pier, all_rounds) = (seen.pier(port), seen.fleet.rounds())

  // Rounds go in circles, so the ports with a way here are the ones that can be reached from here.
  reachable = rounds.rides_to(port, all_rounds)
  party = seen.charters.party()
  queue = pier.line.waiting.filter(waiting => not waiting.is_called()).map(waiting => {
    (id, destination) = (waiting.vehicle.id, waiting.vehicle.destination)
    wait = if reachable.has(destination) { wait_of(waiting) } else { Wait.no_way }
    Queued {
      id,
      destination,
      meters: waiting.vehicle.kind.meters,
      wait,
      is_in_party: party.has(waiting.vehicle),
    }
  })

  PierReport {
    queue,
    arrivals_to_go: max(world.arrivals_to_open(port) - seen.tally.arrived, 0),
    is_served: all_rounds.any(round => round.has(port)),
    is_jammed: pier.is_jammed(),
    has_fair: seen.season().fair == port,
  }
}

fn wait_of(waiting: Waiting) -> Wait {
  match waiting.refusal() {
    some(:no_room) => :no_room
    some(:would_trap) => :would_trap
    none => :newcomer
  }
}

// What the player should see to, if anything.
pub fn PierReport.trouble(self) -> Text? {
  if @arrivals_to_go > 0 { return none }
  if not @is_served { return "No boat calls" }
  if @is_jammed { "Road full" } else { none }
}

pub fn PierReport.summary(self) -> Text {
  if @arrivals_to_go > 0 {
    return "It opens after {@arrivals_to_go.with_noun("more arrival", "more arrivals")}."
  }

  if @queue.is_empty() { return "Nobody is waiting." }
  "{@queue.size} waiting, in {@queue.sum(queued => queued.meters)} m of queue."
}

// How many are waiting for each reason that applies to anyone.
pub fn PierReport.counts(self) -> List<(Wait, Int)> {
  Wait.all.map(wait => (wait, @queue.count(queued => queued.wait == wait))).filter(it => it.1 > 0)
}
