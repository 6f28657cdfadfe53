// Who sets out from each village, and for where.
import random { Rng }
import ../rules/ports { Port }
import ../rules/vehicles { Kind, Vehicle }

const trips_per_second = 0.2

table share(kind: Kind) -> F64 {
  :car    => 58
  :van    => 17
  :camper => 10
  :bus    => 6
  :truck  => 9
}

pub type Demand { rng: Rng, next_id: Int = 1 }

pub fn Demand.new(seed: Int) -> Demand { Demand { rng: random.new(seed) } }

// The vehicle, if any, that wants to leave this island for another open one in the next few
// seconds.
pub fn Demand.traveler(edit self, from: Port, open: [Port], seconds: F64) -> Vehicle? {
  if not @rng.chance(trips_per_second * seconds) { return none }
  kind = Kind.all[try @rng.weighted(Kind.all.map(share))]
  destination = try @rng.choice(open.filter(port => port != from))
  @next_id += 1
  Vehicle { id: @next_id - 1, kind, destination }
}
