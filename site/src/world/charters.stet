// The charters: what's on offer, the one that's under way, and how the earlier ones ended.
import random { Rng }
import ../rules/ports { Port }
import ./calendar { Date }
import ./offer { Offer, Party }

const offer_hour = 6

pub type Stage = idle | offered(Offer)

// Offers have their own random numbers, so that they change nothing else in the world.
// `last_morning` is the latest day whose hour for an offer has come.
pub type Charters { pub readonly stage: Stage, rng: Rng, last_morning: Int = 1 }

// The first day's offer is always the same.
pub fn Charters.new(seed: Int) -> Charters {
  wedding = Offer { day: 1, party: :wedding, from: :harebell, to: :rowan }
  Charters { stage: :offered(wedding), rng: random.stream(seed, 1) }
}

pub fn Charters.offer(self) -> Offer? {
  if @stage is :offered(offer) { offer } else { none }
}

// Makes the day's offer, if it's time to.
pub fn Charters.renew(edit self, date: Date, open: [Port]) {
  if date.day <= @last_morning or date.hour < offer_hour { return }
  @last_morning = date.day
  party = Party.all[@rng.below(Party.all.size)]
  [from, to] = @rng.sample(open, 2) else panic("several piers are always open")
  @stage = :offered(Offer { day: date.day, party, from, to })
}
