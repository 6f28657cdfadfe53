// A boat's lanes, and the calls that it has promised to those who are parked in them.
import ./lane { End, Lane, Rider }
import ./models { Model, Ramps }
import ./ports { Port }
import ./vehicles { Vehicle }

// Whether the rider leaves at the boat's next call at their port, by the ramp that's ashore then,
// and the boat doesn't call at their own island before that.
spec fn is_booked(rider: Rider, ramps: Ramps, call: Int, itinerary: [Port]) -> Bool {
  stop = rider.call - call
  0 < stop < itinerary.size
    and itinerary[stop] == rider.port
    and rider.exit == ramps.end_at(rider.call)
    and every earlier in 1..stop { itinerary[earlier] != rider.port }
    and every earlier in 1..stop { itinerary[earlier] != rider.vehicle.destination }
}

// `call` is the number of the latest call. The itinerary begins with that call's port.
pub type Deck {
  pub readonly model: Model,
  pub readonly ramps: Ramps,
  pub readonly lanes: List<Lane>,
  pub readonly call: Size = 0,
  pub readonly itinerary: List<Port>,
}
  // A deck has its model's ramps and lanes, and the vehicles in each lane fit in the model's
  // length.
  claim @ramps == @model.ramps and @lanes.size == models.lane_lengths(@model).size
  claim every i, length in models.lane_lengths(@model) {
    @lanes[i].length == length and @lanes[i].riders.sum(it => it.vehicle.kind.meters) <= length
  }
  claim every method { @model == old @model }
  claim @itinerary.size >= 1
  claim every lane in @lanes {
    every rider in lane.riders { is_booked(rider, @ramps, @call, @itinerary) }
  }

// An empty boat at a pier.
pub fn Deck.new(model: Model, port: Port) -> Deck {
  claim result.model == model and result.itinerary == [port]
  claim result.is_empty()

  lanes = models.lane_lengths(model).map(length => Lane.new(length))
  Deck { model, ramps: model.ramps, lanes, itinerary: [port] }
}

// The port of the latest call, and the end that was at its pier.
pub fn Deck.port(self) -> Port { @itinerary[0] }
pub fn Deck.ramp(self) -> End { @ramps.end_at(@call) }

pub fn Deck.riders(self) -> List<Rider> { @lanes.flat_map(lane => lane.riders) }

pub fn Deck.is_empty(self) -> Bool { @lanes.all(lane => lane.riders.is_empty()) }

pub spec fn Deck.carries(self, vehicle: Vehicle) -> Bool {
  @lanes.any(lane => lane.riders.any(rider => rider.vehicle == vehicle))
}

// In how many places on deck a vehicle is. Claims add such counts up to show that nobody is lost.
pub spec fn Deck.places_of(self, vehicle: Vehicle) -> Int {
  @lanes.sum(lane => lane.riders.count(rider => rider.vehicle == vehicle))
}

// Whether someone aboard is waiting for the call at this place in the itinerary, or a later one.
pub spec fn Deck.owes_call(self, stop: Int) -> Bool {
  @lanes.any(lane => lane.riders.any(rider => rider.call >= @call + stop))
}

// Forgets the calls that nobody aboard is waiting for, so that the boat can take up another round.
pub fn Deck.drop_spare_calls(edit self) {
  claim identical(self, Deck { ..old self, itinerary: @itinerary })
  claim @port() == old @port()
  claim @itinerary == (old @itinerary)[..@itinerary.size]
  claim @itinerary.size == 1 or @owes_call(@itinerary.size - 1)

  var last_promised = @call
  for lane in @lanes {
    for rider in lane.riders { last_promised = max(last_promised, rider.call) }
  }

  @itinerary.truncate(last_promised - @call + 1)
}

pub fn Deck.add_call(edit self, port: Port) {
  claim identical(self, Deck { ..old self, itinerary: old @itinerary + [port] })

  @itinerary.push(port)
}

// Books a vehicle to its own island if the boat is going to call there, and otherwise to the port
// where it would change boats. This is none if the boat is going to neither.
pub fn Deck.book(self, vehicle: Vehicle, change_at: Port?) -> Rider? {
  spec is_direct = @itinerary[1..].has(vehicle.destination)
  claim (result is none) == not (is_direct or @itinerary[1..].any(port => port == change_at))
  claim if result is some(rider) {
    rider.vehicle == vehicle
      and if is_direct { rider.port == vehicle.destination } else { rider.port == change_at }
  }

  // It's to leave at the first call there, by the ramp that's ashore then.
  claim if result is some(rider) {
    is_booked(rider, @ramps, @call, @itinerary) and rider.entry == @ramp()
  }

  onward = @itinerary[1..]
  port = if onward.has(vehicle.destination) { vehicle.destination } else { try change_at }
  call = @call + 1 + (try onward.find(port))
  Rider { vehicle, port, call, entry: @ramp(), exit: @ramps.end_at(call) }
}

// Parks riders in one lane, by the ramp that's at the pier.
pub fn Deck.take_on(edit self, lane: Size, boarders: List<Rider>) {
  proved require lane < @lanes.size
  proved require boarders.sum(rider => rider.meters()) <= @lanes[lane].free_meters()
  proved require every rider in boarders {
    @lanes[lane].admits(rider, @ramp()) and is_booked(rider, @ramps, @call, @itinerary)
  }

  claim identical(self, Deck { ..old self, lanes: @lanes }) and @lanes.size == old @lanes.size
  claim @lanes[lane].length == (old @lanes)[lane].length
  claim is_permutation(@lanes[lane].riders, (old @lanes)[lane].riders + boarders)
  claim every other in 0..@lanes.size { other == lane or @lanes[other] == (old @lanes)[other] }
  claim every vehicle: Vehicle {
    @places_of(vehicle) == old @places_of(vehicle) + boarders.count(it => it.vehicle == vehicle)
  }

  ramp = @ramp()
  @lanes[lane].take_on(boarders, ramp)
}

// Makes the next call, and returns those who drive off each lane.
pub fn Deck.arrive(edit self) -> List<List<Rider>> {
  require @itinerary.size >= 2
  claim @itinerary == (old @itinerary)[1..] and result.size == @lanes.size == old @lanes.size

  // Those who leave were the nearest to the ramp, and everyone else stays where they were.
  claim every i in 0..@lanes.size {
    (ashore, aboard) = (result[i], @lanes[i].riders)
    (old @lanes)[i].riders == if @ramp() == :bow { ashore + aboard } else { aboard + ashore }
  }

  // Nobody is put ashore at the wrong port, and nobody is carried past the right one.
  claim every ashore in result {
    every rider in ashore { rider.port == @port() }
  }

  claim every lane in @lanes {
    every rider in lane.riders { rider.port != @port() }
  }

  // Nobody stays aboard at their own island.
  claim every lane in @lanes {
    every rider in lane.riders { rider.vehicle.destination != @port() }
  }

  call = @call + 1
  ramp = @ramps.end_at(call)
  var ashore = List<List<Rider>>()
  for edit lane in @lanes { ashore.push(lane.drive_off(call, ramp)) }

  @call = call
  _ = @itinerary.remove(0)
  ashore
}
