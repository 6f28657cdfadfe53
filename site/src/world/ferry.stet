// One boat, as it goes from call to call.
import shading
import ../chart/path { Pose }
import ../rules/deck { Deck }
import ../rules/lane { Lane, Rider }
import ../rules/loader { Connections, Decision }
import ../rules/models { Model }
import ../rules/ports { Port }
import ../rules/queue { Queue }
import ../rules/rounds { Round }
import ../rules/vehicles { Vehicle }
import ./helm { Helm }
import ./hull { Hull }
import ./voyage { Voyage }

part proofs/ferry

const rolling_speed: F32 = 14

// A boat that has been sold fades away while it's `leaving`.
pub type Phase = sailing | unloading | loading | leaving

// `route` is the number of the round that it works, or none if it's retiring. `voyage` is the
// latest, which is over while the boat is at a pier. Its `helm` takes it off that course, to keep
// clear of other boats and the land. `slack` is how far each lane's vehicles have yet to roll, to
// close up away from the ramp.
pub type Ferry {
  pub readonly id: Int,
  pub readonly model: Model,
  pub readonly route: Int?,
  pub readonly deck: Deck,
  pub voyage: Voyage,
  pub helm: Helm = Helm(),
  pub readonly slack: List<F32>,
  pub readonly phase: Phase = :sailing,
  pub readonly seconds_in_phase: F32 = 0,
  pub readonly opacity: F32 = 0,
}
  // The deck that's loaded is that of the boat that's paid for and drawn.
  claim @deck.model == @model
  // A boat is never sold with anyone aboard.
  claim if @phase == :leaving { @deck.is_empty() }
  claim every method { @id == old @id and @model == old @model }
  // A boat keeps its round's number until it's put up for sale, and that can't be undone.
  claim every method { @route == old @route or @route is none }
  // Nobody gets on, gets off or is moved, except by loading at a pier and by making a call.
  claim every method except [load_from, berth] {
    @deck.lanes == old @deck.lanes
      and @deck.call == old @deck.call
      and @deck.port() == old @deck.port()
  }

// A new boat starts at sea, about halfway between two ports.
pub fn Ferry.new(id: Int, model: Model, route: Int, from: Port, to: Port) -> Ferry {
  claim result.id == id and result.model == model and result.route == route
  claim result.deck.is_empty()

  var deck = Deck.new(model, from)
  deck.add_call(to)
  voyage = Voyage(deck, Hull.of(model), head_start: 0.45)
  Ferry { id, model, route, deck, voyage, slack: deck.lanes.map(_ => F32(0)) }
}

pub fn Ferry.hull(self) -> Hull { Hull.of(@model) }

pub fn Ferry.pose(self) -> Pose { @helm.pose(@voyage) }

// The port that it's at, or else the one that it's sailing to.
pub fn Ferry.port(self) -> Port {
  @deck.itinerary[if @phase == :sailing { 1 } else { 0 }]
}

pub fn Ferry.begin(edit self, phase: Phase) {
  proved require phase != :leaving or @deck.is_empty()

  (@phase, @seconds_in_phase) = (phase, 0)
}

// Makes the next call, and returns those who get off. A boat with two ramps has come in with its
// other end, so those who stay aboard are now parked against the ramp, and have to roll back.
pub fn Ferry.berth(edit self) -> List<Rider> {
  // Those who get off are just those who were booked to this port, and the rest keep their places.
  claim @deck.itinerary == (old @deck.itinerary)[1..]
  claim result == (old @deck.riders()).filter(rider => rider.port == @deck.port())
  claim every i, lane in old @deck.lanes {
    @deck.lanes[i].riders == lane.riders.filter(rider => rider.port != @deck.port())
  }

  claim every vehicle: Vehicle {
    old @deck.places_of(vehicle)
      == @deck.places_of(vehicle) + result.count(it => it.vehicle == vehicle)
  } by {
    all_leave_or_stay(@deck.port(), old @deck.lanes, @deck.lanes, vehicle)
  }

  if @deck.ramps == :both_ends { @slack = @deck.lanes.map(lane => F32(lane.free_meters())) }
  @begin(:unloading)
  spec before = @deck
  by_lane = @deck.arrive()
  proof lanes_part_at(@deck.port(), before.lanes, @deck.lanes, by_lane)
  by_lane.flat_map(ashore => ashore)
}

// Takes on those whom the loader chooses, and returns what it decided for each in the queue.
pub fn Ferry.load_from(edit self, edit waiting: Queue, connections: Connections) -> List<Decision> {
  // This is the only way aboard, so a boat that's being sold takes nobody on.
  proved require @phase == :loading and @route is not none
  claim waiting.is_loaded(old waiting, @deck, old @deck, connections, result)

  waiting.load(edit @deck, connections)
}

pub fn Ferry.retire(edit self) { @route = none }

pub fn Ferry.is_gone(self) -> Bool { @phase == :leaving and @opacity == 0 }

// The small movements that go on in every phase. `others` are where the other boats are.
pub fn Ferry.drift(edit self, others: [Pose], seconds: F32) {
  @seconds_in_phase += seconds
  @opacity = shading.saturate(@opacity + (if @phase == :leaving { -seconds } else { seconds }))
  @helm.give_way(@voyage, @id, others, seconds)
  for edit slack in @slack { slack = max(slack - rolling_speed * seconds, 0) }
}

// This has to come after all else that moves or turns the boat.
pub fn Ferry.keep_off_land(edit self) { @helm.keep_off_land(@voyage, @hull()) }

// Plans a whole lap of the round, after any calls that it still owes to those aboard.
pub fn Ferry.plan_calls(edit self, round: Round) {
  // The boat is going to every port of its round.
  claim every port in round { @deck.itinerary[1..].has(port) }

  // It makes no call off the round, except on the way to put ashore someone who's aboard already.
  claim every stop in 1..@deck.itinerary.size {
    round.has(@deck.itinerary[stop])
      or (old @deck.owes_call(stop) and @deck.itinerary[stop] == (old @deck.itinerary)[stop])
  }

  @deck.drop_spare_calls()
  lap = rounds.lap_after(round, @deck.itinerary[@deck.itinerary.size - 1])
  spec owed = @deck.itinerary
  for i, port in lap {
    invariant @deck.itinerary == owed + lap[..i]

    @deck.add_call(port)
  }
}

pub fn Ferry.cast_off(edit self) {
  @voyage = Voyage(@deck, @hull())
  @begin(:sailing)
}
