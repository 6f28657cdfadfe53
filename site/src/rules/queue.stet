// The vehicles that are waiting at one pier.
import ./deck { Deck }
import ./loader { Connections, Decision, Span }
import ./vehicles { Vehicle, is_one_trip }

part proofs/queue

// Whether `few` is what's left of `all` once some have been taken out, with no change of order.
spec fn keeps_order(few: [Vehicle], all: [Vehicle]) -> Bool {
  last = few.last() else return true
  if all.is_empty() { return false }
  earlier = all[..all.size - 1]
  keeps_order(few, earlier) or (all.last() == last and keeps_order(few[..few.size - 1], earlier))
}

spec fn without(all: [Vehicle], left_out: [Vehicle]) -> [Vehicle] {
  all.filter(it => not left_out.has(it))
}

// The front of the queue comes first. `party_span` has the places of those who sail together or not
// at all, and is empty if there are none. `left_behind` has those in the queue whom a boat that was
// going their way has refused. Their reasons are kept on the road, in `Waiting.verdict`, and Pier
// claims that the two agree.
//
// `joined` is everyone who has ever joined the back, in order, and `waved_up` is everyone who has
// joined with a party. Only proofs have those two, and the code that holds a queue claims never to
// rewrite them, so it can't build another queue in a different order and put that in its place.
pub type Queue {
  pub readonly vehicles: List<Vehicle> = [],
  pub readonly party_span: Span = Span {},
  pub readonly left_behind: List<Vehicle> = [],
  pub readonly joined: ProofOnly<List<Vehicle>> = proof_only([]),
  pub readonly waved_up: ProofOnly<List<Vehicle>> = proof_only([]),
}
  // All but those who were waved up are in the order in which they came.
  claim keeps_order(without(@vehicles, @waved_up), @joined)
  claim every method { @continues(old self) }
  // Whoever is left behind stays ahead of everyone who comes later, even a party.
  claim every method except [load] { @respects_those_left(old self) }
  claim @party_span.end <= @vehicles.size
    and is_one_trip(@vehicles[@party_span.start..@party_span.end])

// Whether all who had joined an earlier queue have joined this one, before anyone else did.
pub spec fn Queue.continues(self, earlier: Queue) -> Bool {
  earlier.joined.size <= @joined.size
    and @joined[..earlier.joined.size] == earlier.joined
    and earlier.waved_up.size <= @waved_up.size
    and @waved_up[..earlier.waved_up.size] == earlier.waved_up
}

// Whether all who were left behind in an earlier queue still have just the same vehicles ahead.
pub spec fn Queue.respects_those_left(self, earlier: Queue) -> Bool {
  @left_behind == earlier.left_behind and every i, vehicle in earlier.vehicles {
    if earlier.left_behind.has(vehicle) {
      i < @vehicles.size and every k in 0..=i { @vehicles[k] == earlier.vehicles[k] }
    }
  }
}

pub spec fn Queue.places_of(self, vehicle: Vehicle) -> Int { @vehicles.count(it => it == vehicle) }

// Those who take one turn between them, and whether a vehicle is waiting for a turn of its own.
pub spec fn Queue.party(self) -> [Vehicle] { @vehicles[@party_span.start..@party_span.end] }

pub spec fn Queue.has_alone(self, vehicle: Vehicle) -> Bool {
  @vehicles[..@party_span.start].has(vehicle) or @vehicles[@party_span.end..].has(vehicle)
}

// Whether either none of this party is in the queue, or it's all there and takes one turn. Nobody
// else has to share a turn.
pub spec fn Queue.keeps_together(self, party: [Vehicle]) -> Bool {
  (@party().is_empty() or @party() == party) and every vehicle in party { not @has_alone(vehicle) }
}

// Whether this is what's left of an earlier queue, whose party has either all gone or all stayed.
pub spec fn Queue.is_left_of(self, before: Queue) -> Bool {
  @joined == before.joined
    and @waved_up == before.waved_up
    and (@party().is_empty() or @party() == before.party())
    and every vehicle: Vehicle {
      if @has_alone(vehicle) { before.has_alone(vehicle) }
    }
}

pub fn Queue.new() -> Queue { Queue {} }

pub fn Queue.meters(self) -> Int { @vehicles.sum(vehicle => vehicle.kind.meters) }

// The nearest place to the front that a newcomer can have, which is behind all who were left
// behind.
pub fn Queue.first_open_place(self) -> Size {
  last = @vehicles.find_last_where(vehicle => @left_behind.has(vehicle)) else return 0
  last + 1
}

pub fn Queue.join(edit self, vehicle: Vehicle) {
  claim @vehicles == old @vehicles + [vehicle] and @joined == old @joined + [vehicle]
  claim @party() == old @party()
  claim every other: Vehicle {
    @has_alone(other) == (old @has_alone(other) or other == vehicle)
  }

  @vehicles.push(vehicle)
  @joined = proof_only(@joined + [vehicle])
}

// Whether this is an earlier queue with a party put in, whole and in order, as far forward as it
// can be without passing anyone who was left behind.
pub spec fn Queue.has_waved_up(self, party: [Vehicle], before: Queue) -> Bool {
  place = @party_span.start
  place <= before.vehicles.size
    and @vehicles == before.vehicles[..place] + party + before.vehicles[place..]
    and (every passed in before.vehicles[place..] { not before.left_behind.has(passed) })
    and (place == 0 or before.left_behind.has(before.vehicles[place - 1]))
}

// A party is waved up the queue as it joins.
pub fn Queue.wave_up(edit self, party: [Vehicle]) {
  proved require is_one_trip(party)
  claim @has_waved_up(party, old self)
  claim every other: Vehicle {
    @places_of(other) == old @places_of(other) + party.count(it => it == other)
  }

  claim @party() == party
  claim every other: Vehicle { @has_alone(other) == (old @vehicles).has(other) }

  start = @first_open_place()
  proof others_keep_order(@vehicles, @waved_up, party, @joined)
  proof same_others(@vehicles, start, party, @waved_up + party)
  @vehicles = @vehicles[..start] + party + @vehicles[start..]
  @party_span = Span { start, end: start + party.size }
  @waved_up = proof_only(@waved_up + party)
}

// A party's vehicles keep their places, and take their turns singly from now on.
pub fn Queue.disband(edit self) {
  claim identical(self, Queue { ..old self, party_span: Span {} })

  @party_span = Span {}
}

spec fn those_left(decisions: [Decision]) -> [Vehicle] {
  decisions.filter(it => not it.is_boarding()).map(it => it.vehicle)
}

// Whether `left` has just those who were refused by this boat, or by an
// earlier one if this wasn't going their way.
spec fn is_left_by(left: [Vehicle], decisions: [Decision], earlier: [Vehicle]) -> Bool {
  every vehicle: Vehicle {
    left.has(vehicle) == decisions.any(
      it => it.vehicle == vehicle and match it.verdict {
        :refused(_) => true
        :not_this_way => earlier.has(vehicle)
        :board(_, _) => false
      }
    )
  }
}

// Whether each lane has gained just those who were given it, and the deck is otherwise as it was.
spec fn has_parked(deck: Deck, before: Deck, decisions: [Decision]) -> Bool {
  (deck.model, deck.call, deck.itinerary) == (before.model, before.call, before.itinerary)
    and deck.lanes.size == before.lanes.size
    and every i, lane in before.lanes {
      is_permutation(deck.lanes[i].riders, lane.riders + loader.boarders(decisions, i))
    }
}

// The rule of loading. Everyone has had a fair turn, in order, with a verdict that fits the boat's
// calls. Those who were given lanes are parked in them, and the rest keep their order in the queue.
// All that leads to `Queue.load` claims this, so that nothing on the way can add to what it did.
pub spec fn Queue.is_loaded(
  self,
  before: Queue,
  deck: Deck,
  deck_before: Deck,
  connections: Connections,
  decisions: [Decision],
) -> Bool {
  loader.is_fair_to_all(decisions, before.vehicles, before.party_span, deck_before, connections)
    and (every decision in decisions {
      loader.is_directed(decision, deck_before.itinerary[1..], connections)
    })
    and has_parked(deck, deck_before, decisions)
    and @vehicles == those_left(decisions)
    and @is_left_of(before)
    and is_left_by(@left_behind, decisions, before.left_behind)
}

// Loads a boat that's at the pier, and returns what the loader decided for each vehicle.
pub fn Queue.load(edit self, edit deck: Deck, connections: Connections) -> List<Decision> {
  claim @is_loaded(old self, deck, old deck, connections, result)

  // That was the rule, and these are the harms that it must never do. Nobody is unfairly overtaken.
  claim loader.has_no_overtaking(result, old @party_span)

  // A party is never split. Either it's all on deck, or it's all still waiting for its one turn.
  claim if @party().is_empty() {
    every vehicle in old @party() { deck.carries(vehicle) }
  } else {
    @party() == old @party()
  }

  // Nobody is lost between the queue and the deck, and nobody is in both.
  claim every vehicle: Vehicle {
    @places_of(vehicle) + deck.places_of(vehicle)
      == old (@places_of(vehicle) + deck.places_of(vehicle))
  } by {
    all_sail_or_stay(result, deck.lanes.size, vehicle)
  }

  decisions = loader.decide(deck, @vehicles, @party_span, connections)
  park_boarders(edit deck, decisions)
  proof those_left_keep_order(decisions, @waved_up, @joined)
  proof party_is_left_whole(decisions, @vehicles, @party_span)
  @vehicles = decisions.filter(it => not it.is_boarding()).map(it => it.vehicle)
  @party_span = Span {
    start: count_left(decisions[..@party_span.start]),
    end: count_left(decisions[..@party_span.end]),
  }

  @left_behind = still_left(decisions, @left_behind)
  decisions
}

// Parks each vehicle that's boarding in the lane that it was given.
fn park_boarders(edit deck: Deck, decisions: [Decision]) {
  proved require loader.can_be_parked(decisions, deck)
  claim has_parked(deck, old deck, decisions)
  claim every decision in decisions {
    if decision.is_boarding() { deck.carries(decision.vehicle) }
  }

  claim every vehicle: Vehicle {
    deck.places_of(vehicle)
      == old deck.places_of(vehicle) + parked_before(deck.lanes.size, decisions, vehicle)
  }

  for i in 0..deck.lanes.size {
    invariant every later in i..deck.lanes.size { deck.lanes[later] == (old deck.lanes)[later] }
    invariant every done in 0..i {
      is_permutation(
        deck.lanes[done].riders,
        (old deck.lanes)[done].riders + loader.boarders(decisions, done),
      )
    }

    // The deck has gained just those who were given the lanes that have been filled so far.
    invariant every vehicle: Vehicle {
      deck.places_of(vehicle) == old deck.places_of(vehicle) + parked_before(i, decisions, vehicle)
    }

    deck.take_on(i, loader.boarders(decisions, i))
  }

  prove every decision in decisions {
    if decision.verdict is :board(lane, rider) { deck.lanes[lane].riders.has(rider) }
  }
}

// Those whom this boat has refused, and those whom an earlier one did, unless they're now boarding.
fn still_left(decisions: [Decision], earlier: [Vehicle]) -> List<Vehicle> {
  claim is_left_by(result, decisions, earlier)

  decisions
    .filter(it => it.is_refused() or (not it.is_boarding() and earlier.has(it.vehicle)))
    .map(it => it.vehicle)
}

fn count_left(decisions: [Decision]) -> Size { decisions.count(it => not it.is_boarding()) }
