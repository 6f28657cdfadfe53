// The charters: what's on offer, the one that's under way, and how the earlier ones ended.
import random { Rng }
import ../rules/ports { Port }
import ../rules/vehicles { Vehicle, is_one_trip }
import ./calendar { Date }
import ./offer { Occasion, Offer }

pub const offer_hour = 6
pub const hours_allowed = 12
pub const kept_for_pennant = 7

// An offer that has been accepted. `due` is the time by which all its vehicles have to arrive.
pub data Charter { offer: Offer, vehicles: List<Vehicle>, due: F64 }

// `time` is when the charter ended.
pub data Outcome { charter: Charter, is_kept: Bool, time: F64 }

pub type Stage = idle | offered(Offer) | under_way(Charter)

spec fn Stage.offer_day(self) -> Int? {
  match self {
    :idle => none
    :offered(asked) => asked.day
    :under_way(charter) => charter.offer.day
  }
}

// Offers have their own random numbers, so that they change nothing else in the world.
// `last_morning` is the latest day whose hour for an offer has come. `to_arrive` has those of the
// party who are still traveling.
pub type Charters {
  pub readonly stage: Stage,
  pub readonly outcomes: List<Outcome> = [],
  pub readonly to_arrive: List<Vehicle> = [],
  rng: Rng,
  last_morning: Int = 1,
}
  claim if @stage is :under_way(charter) { is_one_trip(charter.vehicles) }
  // No offer has two outcomes, so no fee is earned twice.
  claim every later, outcome in @outcomes {
    outcome.charter.offer.day <= @last_morning and every earlier in 0..later {
      @outcomes[earlier].charter.offer.day < outcome.charter.offer.day
    }
  }
  claim if @stage.offer_day() is some(day) {
    day <= @last_morning and every outcome in @outcomes { outcome.charter.offer.day < day }
  }
  // A charter can't be canceled or replaced, and only `settle` adds an outcome.
  claim every method except [settle] {
    identical(@outcomes, old @outcomes)
      and (old @stage is not :under_way(_) or identical(@stage, old @stage))
  }

// The first day's offer is always the same.
pub fn Charters.new(seed: Int) -> Charters {
  wedding = Offer { day: 1, occasion: :wedding, from: :harebell, to: :rowan }
  Charters { stage: :offered(wedding), rng: random.stream(seed, 1) }
}

pub fn Charters.offer(self) -> Offer? {
  if @stage is :offered(offer) { offer } else { none }
}

// The vehicles that have to sail together. There are none unless a charter is under way.
pub fn Charters.party(self) -> List<Vehicle> {
  if @stage is :under_way(charter) { charter.vehicles } else { [] }
}

pub fn Charters.kept(self) -> Int { @outcomes.count(outcome => outcome.is_kept) }
pub fn Charters.missed(self) -> Int { @outcomes.count(outcome => not outcome.is_kept) }

// The day on which the Islands' Pennant was won, if it has been.
pub fn Charters.pennant_day(self) -> Int? {
  winning = try @outcomes.filter(outcome => outcome.is_kept).get(kept_for_pennant - 1)
  Date.at(winning.time).day
}

pub spec fn Charters.fees(self) -> Int {
  @outcomes.sum(outcome => if outcome.is_kept { outcome.charter.offer.occasion.fee } else { 0 })
}

// Makes the day's offer, if it's time to. A day on which a charter is under way then has none.
pub fn Charters.renew(edit self, date: Date, open: [Port]) {
  if date.day <= @last_morning or date.hour < offer_hour { return }
  @last_morning = date.day
  if @stage is :under_way(_) { return }
  occasion = Occasion.all[@rng.below(Occasion.all.size)]
  [from, to] = @rng.sample(open, 2) else panic("several piers are always open")
  @stage = :offered(Offer { day: date.day, occasion, from, to })
}

// Starts the clock for the party that's on offer, which has set out in these vehicles.
pub fn Charters.begin(edit self, vehicles: [Vehicle], now: F64) {
  proved require is_one_trip(vehicles)

  offer = @offer() else panic("only an offer can be accepted")
  due = now + F64(hours_allowed) * calendar.hour_seconds
  @stage = :under_way(Charter { offer, vehicles, due })
  @to_arrive = vehicles
}

pub fn Charters.note_arrival(edit self, vehicle: Vehicle) { @to_arrive.retain(it => it != vehicle) }

// Whether a charter is under way, and its time isn't up.
pub fn Charters.is_in_time(self, now: F64) -> Bool {
  @stage is :under_way(charter) and now <= charter.due
}

// Ends the charter that's under way, if its time is up or all its party has arrived.
pub fn Charters.settle(edit self, now: F64) -> Outcome? {
  :under_way(charter) = @stage else return none
  is_in_time = @is_in_time(now)
  if is_in_time and not @to_arrive.is_empty() { return none }
  outcome = Outcome { charter, is_kept: is_in_time, time: now }
  @outcomes.push(outcome)
  @stage = :idle
  outcome
}
