// One island's pier, which has room for one boat at a time, and the traffic on its roads.
import shading { Vec2 }
import ../chart/islands
import ../chart/path { Path }
import ../rules/lane { Rider }
import ../rules/loader { Connections, Decision }
import ../rules/ports { Port }
import ../rules/queue { Queue }
import ../rules/vehicles { Vehicle, is_one_trip }
import ./ferry { Ferry }
import ./line { Line, road_speed }
import ./stowage { Spot }
import ./trip { Trip }

part proofs/pier

// `callers` has the ids of the boats that are at the berth or waiting for it, in their turn. Those
// who are `boarding` are aboard as far as the rules go, but are still driving to their lanes. Those
// who are `in_village` are changing boats, and waiting for the rest of their party.
pub type Pier {
  pub readonly port: Port,
  pub readonly queue: Queue = Queue(),
  pub readonly line: Line,
  pub readonly boarding: List<Trip> = [],
  pub readonly landing: List<Trip> = [],
  pub readonly in_village: List<Vehicle> = [],
  road_up: Path,
  callers: List<Int> = [],
}
  // The line on the road is the queue, in the same order, apart from those who are about to board.
  claim @line.queued() == @queue.vehicles
  claim every waiting in @line.waiting {
    if waiting.is_called() { @boarding.any(trip => trip.vehicle == waiting.vehicle) }
  }
  // Those who wear badges on the road are just those whom the queue won't let a party pass.
  claim every vehicle: Vehicle {
    @line.has_badge_on(vehicle) == @queue.left_behind.has(vehicle)
  }
  // The queue only changes when newcomers join it, a party is disbanded, or a boat is loaded.
  claim every method except [join, wave_up, gather, disband, load] { identical(@queue, old @queue) }
  claim every method except [load] { @queue.respects_those_left(old @queue) }
  // Those who have been called aboard carry on, whoever joins the queue.
  claim every method except [load, step] { identical(@boarding, old @boarding) }
  claim every method except [gather, disband] { @in_village == old @in_village }
  claim every method { @port == old @port }

// In how many places a vehicle is, in the queue, on its way up to the village, or waiting there.
pub spec fn Pier.places_of(self, vehicle: Vehicle) -> Int {
  @queue.places_of(vehicle)
    + @landing.count(trip => trip.vehicle == vehicle)
    + @in_village.count(it => it == vehicle)
}

// Whether this party is the only one that the pier knows of, and none of it is queuing alone.
pub spec fn Pier.keeps_together(self, party: [Vehicle]) -> Bool {
  @queue.keeps_together(party) and every vehicle in @in_village { party.has(vehicle) }
}

// Whether a pier and a boat have just the same vehicles between them as they had before.
pub spec fn loses_nobody(pier: Pier, ferry: Ferry, pier_before: Pier, ferry_before: Ferry) -> Bool {
  every vehicle: Vehicle {
    pier.places_of(vehicle) + ferry.deck.places_of(vehicle)
      == pier_before.places_of(vehicle) + ferry_before.deck.places_of(vehicle)
  }
}

pub fn Pier.new(port: Port) -> Pier {
  claim result.port == port and result.queue.vehicles.is_empty() and result.landing.is_empty()
  claim result.in_village.is_empty() and result.keeps_together([])

  land = islands.island(port)
  Pier { port, line: Line(land), road_up: land.road_up() }
}

// Gives a boat a turn at the berth, if it hasn't one yet, and returns how many come before it.
pub fn Pier.request_berth(edit self, ferry: Int) -> Int {
  if @callers.find(ferry) is some(turn) { return turn }
  @callers.push(ferry)
  @callers.size - 1
}

pub fn Pier.release_berth(edit self, ferry: Int) { @callers.retain(id => id != ferry) }

// Whether the queue reaches all the way back to the village.
pub fn Pier.is_jammed(self) -> Bool { @queue.meters() >= @line.capacity() }

pub fn Pier.join(edit self, vehicle: Vehicle) {
  claim @queue.vehicles == old @queue.vehicles + [vehicle]
  claim @queue.joined == old @queue.joined + [vehicle]

  @queue.join(vehicle)
  @line.join(vehicle)
}

pub fn Pier.wave_up(edit self, party: [Vehicle]) {
  proved require is_one_trip(party)
  claim @queue.has_waved_up(party, old @queue) and @queue.continues(old @queue)
  claim every other: Vehicle {
    @places_of(other) == old @places_of(other) + party.count(it => it == other)
  }

  claim @queue.party() == party
  claim every other: Vehicle { @queue.has_alone(other) == (old @queue.vehicles).has(other) }

  place = @queue.first_open_place()
  for k, vehicle in party {
    invariant @line.queued() == @queue.vehicles[..place] + party[..k] + @queue.vehicles[place..]
    invariant every waiting in @line.waiting {
      if waiting.is_called() { @boarding.any(trip => trip.vehicle == waiting.vehicle) }
    }

    @line.wave_up(vehicle, place + k)
  }

  @queue.wave_up(party)
}

// One of a party has reached the village, where it waits for the rest. A party's ids are in order.
// If its time has just run out, it isn't waved up, and stays there until it's disbanded.
pub fn Pier.gather(edit self, vehicle: Vehicle, party: [Vehicle], is_in_time: Bool) {
  proved require is_one_trip(party) and @keeps_together(party)
  proved require party.has(vehicle) and not @queue.vehicles.has(vehicle)
  claim @queue.continues(old @queue) and @keeps_together(party)
  claim identical(@queue, old @queue) or (is_in_time and @queue.has_waved_up(party, old @queue))
  claim every other: Vehicle {
    @places_of(other) == old @places_of(other) + (if other == vehicle { 1 } else { 0 })
  }

  @in_village.push(vehicle)
  @in_village.sort_by(it => it.id)
  if is_in_time and @in_village == party {
    @in_village.clear()
    @wave_up(party)
  }
}

// A party's vehicles carry on singly, so any who were waiting in the village join the queue.
pub fn Pier.disband(edit self) {
  claim @queue.vehicles == old (@queue.vehicles + @in_village) and @in_village.is_empty()
  claim @queue.continues(old @queue) and @keeps_together([])
  claim every vehicle: Vehicle { @places_of(vehicle) == old @places_of(vehicle) }

  @queue.disband()
  for vehicle in replace(edit @in_village, []) { @join(vehicle) }
}

// Berths a boat, and starts those who get off here on their way up to the village.
pub fn Pier.unload(edit self, edit ferry: Ferry) {
  proved require ferry.phase == :sailing and ferry.port() == @port
  claim loses_nobody(self, ferry, old self, old ferry)

  spots = stowage.spots(ferry)
  ashore = ferry.berth()
  @landing.append(@trips_ashore(spots, ashore, ferry))
}

// A trip for each who's getting off, the nearest to the ramp first.
fn Pier.trips_ashore(self, spots: [Spot], ashore: [Rider], ferry: Ferry) -> List<Trip> {
  proved require ashore == spots.map(spot => spot.rider).filter(rider => rider.port == @port)
  claim every vehicle: Vehicle {
    result.count(trip => trip.vehicle == vehicle) == ashore.count(rider => rider.vehicle == vehicle)
  } by {
    same_counts(result, ashore, vehicle)
  }

  proof spots_of_those_ashore(spots, ashore, @port)
  leaving =
    spots.filter(spot => ashore.has(spot.rider)).sorted_by(spot => spot.depth(ferry.deck.ramp()))
  var trips = leaving.map(spot => @trip_ashore(spot, ferry))
  proof permutation_map(
    leaving,
    spots.filter(spot => ashore.has(spot.rider)),
    spot => spot.rider.vehicle,
  )
  prove trips.map(trip => trip.vehicle) == leaving.map(spot => spot.rider.vehicle)
  trip.stagger(edit trips)
  trips
}

fn Pier.trip_ashore(self, spot: Spot, ferry: Ferry) -> Trip {
  claim result.vehicle == spot.rider.vehicle

  (parked, mouth) = (spot.pose(ferry.pose()).at, lane_mouth(spot, ferry))
  road = @road_up.poses(6, @road_up.length(), 3).map(pose => pose.at)
  Trip {
    vehicle: spot.rider.vehicle,
    way: Path.new([parked, mouth] + road),
    pier_head: (parked - mouth).length(),
    is_backing: spot.rider.entry == spot.rider.exit,
  }
}

// Has the loader go down the queue, and calls those who are to sail, the farthest in first.
pub fn Pier.load(
  edit self,
  edit ferry: Ferry,
  connections: Connections,
) -> ignorable List<Decision> {
  proved require ferry.phase == :loading and ferry.port() == @port and @boarding.is_empty()
  proved require ferry.route is not none
  claim loses_nobody(self, ferry, old self, old ferry)
  claim @queue.is_loaded(old @queue, ferry.deck, old ferry.deck, connections, result)
  claim @line.has_heard(old @line, result)

  decisions = ferry.load_from(edit @queue, connections)
  @line.hear(decisions)
  @boarding = trips_aboard(@line, ferry)
  decisions
}

// A trip for each vehicle that has a place on deck, and is still on the road.
fn trips_aboard(road: Line, ferry: Ferry) -> List<Trip> {
  claim every waiting in road.waiting {
    if ferry.deck.carries(waiting.vehicle) { result.any(trip => trip.vehicle == waiting.vehicle) }
  }

  var trips = stowage.spots(ferry)
    .sorted_by(spot => -spot.depth(ferry.deck.ramp()))
    .filter_map(spot => trip_aboard(road, spot, ferry))
  trip.stagger(edit trips)
  trips
}

// This is none for a vehicle that was aboard already.
fn trip_aboard(road: Line, spot: Spot, ferry: Ferry) -> Trip? {
  claim (result is not none) == road.waiting.any(it => it.vehicle == spot.rider.vehicle)
  claim if result is some(found) { found.vehicle == spot.rider.vehicle }

  waiting = try road.waiting.first_where(it => it.vehicle == spot.rider.vehicle)
  (parked, mouth) = (spot.pose(ferry.pose()).at, lane_mouth(spot, ferry))
  way = Path.new(road.way_down(waiting) + [mouth, parked])
  Trip { vehicle: waiting.vehicle, way, pier_head: way.length() - (parked - mouth).length() }
}

// The place on the ramp that's in line with a spot's lane.
fn lane_mouth(spot: Spot, ferry: Ferry) -> Vec2 {
  reach = ferry.hull().standoff() - 1
  ferry.pose().place(if ferry.deck.ramp() == :bow { reach } else { -reach }, spot.right)
}

// Whether nobody is left driving on the ramp or the pier.
pub fn Pier.is_clear(self) -> Bool {
  @boarding.is_empty() and @landing.all(it => it.along > it.pier_head + trip.turning_distance)
}

// Moves the traffic on, and returns those who have reached the village.
pub fn Pier.step(edit self, seconds: F32) -> List<Vehicle> {
  claim every vehicle: Vehicle {
    old @places_of(vehicle) == @places_of(vehicle) + result.count(it => it == vehicle)
  }

  for i, edit called in @boarding {
    invariant every waiting in @line.waiting {
      if waiting.is_called() {
        any k, trip in @boarding {
          trip.vehicle == waiting.vehicle and (k >= i or not trip.is_over())
        }
      }
    }

    called.along += road_speed * seconds
    if called.along > 0 or called.is_over() { @line.pull_out(called.vehicle) }
  }

  @line.step(seconds)
  @boarding.retain(it => not it.is_over())
  drive_up(edit @landing, seconds)
}

// Moves on those who have landed, and returns those whose trip is over.
fn drive_up(edit landing: List<Trip>, seconds: F32) -> List<Vehicle> {
  claim every vehicle: Vehicle {
    (old landing).count(trip => trip.vehicle == vehicle)
      == landing.count(trip => trip.vehicle == vehicle) + result.count(it => it == vehicle)
  }

  for edit leaving in landing { leaving.along += road_speed * seconds }
  proof each_is_home_or_on_the_way(old landing, landing)
  finished = landing.filter(it => it.is_over()).map(it => it.vehicle)
  landing.retain(it => not it.is_over())
  finished
}
