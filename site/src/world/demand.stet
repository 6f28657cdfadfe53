// Who sets out from each village, and for where.
import random { Rng }
import ../rules/ports { Port }
import ../rules/vehicles { Kind, Vehicle }
import ./calendar { Date }

// What the islanders' wishes depend on.
pub data Season { date: Date, open_ports: List<Port>, arrived: Int, fair: Port? = none }

table share(kind: Kind) -> F64 {
  :car    => 58
  :van    => 17
  :camper => 10
  :bus    => 6
  :truck  => 9
}

pub type Demand { rng: Rng, pub readonly next_id: Int = 1 }

pub fn Demand.new(seed: Int) -> Demand { Demand { rng: random.new(seed) } }

pub fn Demand.choose_host(edit self, open: [Port]) -> Port? { @rng.choice(open) }

// Word of a good service gets round, so trips grow with the number who have arrived, up to a limit.
fn trips_per_second(from: Port, season: Season) -> F64 {
  growth = min(F64(season.arrived) / 1500, 1)
  is_leaving_fair = season.fair == from and not season.date.is_going_out()
  (0.27 + 0.1 * growth) * (1 - F64(season.date.night()) * 0.5)
    * (if is_leaving_fair { 2.2 } else { 1.0 })
}

fn appeal(to: Port, season: Season) -> F64 {
  if season.fair == to and season.date.is_going_out() { 4 } else { 1 }
}

// The vehicle, if any, that wants to leave this island for another open one in the next few
// seconds.
pub fn Demand.traveler(edit self, from: Port, season: Season, seconds: F64) -> Vehicle? {
  claim @next_id >= old @next_id
  claim if result is some(vehicle) { old @next_id <= vehicle.id < @next_id }

  if not @rng.chance(trips_per_second(from, season) * seconds) { return none }
  kind = Kind.all[@rng.weighted(Kind.all.map(share)) else panic("some kind has a share")]
  others = season.open_ports.filter(port => port != from)
  chosen = @rng.weighted(others.map(port => appeal(port, season)))
  destination = others[chosen else panic("several piers are always open")]
  @next_id += 1
  Vehicle { id: @next_id - 1, kind, destination }
}

// The vehicles of a party. This draws no random numbers.
pub fn Demand.party(edit self, kinds: [Kind], destination: Port) -> List<Vehicle> {
  claim @next_id == old @next_id + kinds.size and result.size == kinds.size
  claim every k, vehicle in result {
    vehicle == Vehicle { id: old @next_id + k, kind: kinds[k], destination }
  }

  claim every vehicle: Vehicle { result.count(it => it == vehicle) <= 1 }

  var party = List<Vehicle>()
  for kind in kinds {
    invariant @next_id == old @next_id + party.size
    invariant every k, vehicle in party {
      vehicle == Vehicle { id: old @next_id + k, kind: kinds[k], destination }
    }

    invariant every vehicle: Vehicle { party.count(it => it == vehicle) <= 1 }

    party.push(Vehicle { id: @next_id, kind, destination })
    @next_id += 1
  }

  party
}
