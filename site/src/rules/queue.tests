import random
import ./deck { deck_bound_for }
import ./loader { Verdict }
import ./models { Model }
import ./ports { Port }
import ./vehicles { Kind }

const direct: Connections = Map.of(Port.all, port => (port, port))

// The vehicles are numbered from `first_id`.
fn add(edit queue: Queue, first_id: Int, wanted: [(Kind, Port)]) {
  for i, (kind, destination) in wanted {
    queue.join(Vehicle { id: first_id + i, kind, destination })
  }
}

fn waiting(queue: Queue) -> List<Int> { queue.vehicles.map(vehicle => vehicle.id) }

fn parked(deck: Deck) -> List<List<Int>> {
  deck.lanes.map(lane => lane.riders.map(rider => rider.vehicle.id))
}

test "the loader keeps each port's vehicles together while there are lanes to spare" {
  var deck = deck_bound_for(:otter, [:gorse, :thrift]), queue = Queue()
  add(edit queue, 1, [(:car, :gorse), (:car, :thrift), (:van, :gorse), (:van, :thrift)])
  _ = queue.load(edit deck, direct)
  expect parked(deck) == [[1, 3], [2, 4], []]
}

test "a short car slips aboard past a truck that doesn't fit, and the truck is first next time" {
  var deck = deck_bound_for(:puffin, [:gorse]), queue = Queue()
  add(edit queue, 1, [(:truck, :gorse); 4])
  add(edit queue, 5, [(:car, :gorse)])
  expect queue.load(edit deck, direct)[3].verdict == :refused(:no_room)
  expect waiting(queue) == [4]

  add(edit queue, 6, [(:truck, :gorse); 3])
  var next = deck_bound_for(:puffin, [:gorse])
  _ = queue.load(edit next, direct)
  expect waiting(queue) == [8]
}

test "a car for a later port is left behind when it would trap those aboard, though there's room" {
  var deck = deck_bound_for(:puffin, [:gorse, :thrift, :yarrow])
  var at_rowan = Queue()
  var at_gorse = Queue()
  add(edit at_rowan, 1, [(:truck, :thrift); 3])
  _ = at_rowan.load(edit deck, direct)
  _ = deck.arrive()
  add(edit at_gorse, 4, [(:car, :yarrow), (:car, :thrift), (:car, :heather)])
  verdicts = at_gorse.load(edit deck, direct).map(decision => decision.verdict)
  expect verdicts[0] == :refused(:would_trap) and verdicts[2] == :not_this_way
  expect waiting(at_gorse) == [4, 6] and at_gorse.first_open_place() == 1
}

test "a vehicle counts as left behind from when it's refused until it sails" {
  var queue = Queue(), places = List<Int>()
  add(edit queue, 1, [(:car, :thrift)])
  add(edit queue, 2, [(:truck, :gorse); 4])
  add(edit queue, 6, [(:car, :thrift)])
  for port in [Port.yarrow, Port.gorse, Port.yarrow, Port.gorse] {
    var deck = deck_bound_for(:puffin, [port])
    _ = queue.load(edit deck, direct)
    places.push(queue.first_open_place())
  }

  expect places == [0, 2, 2, 0] and waiting(queue) == [1, 6]
}

test "a vehicle that changes boats is booked to the port where it changes" {
  var deck = deck_bound_for(:puffin, [:gorse]), queue = Queue()
  add(edit queue, 1, [(:car, :yarrow)])
  _ = queue.load(edit deck, Map.of([Port.yarrow], port => (port, Port.gorse)))
  expect deck.riders().map(rider => rider.port) == [Port.gorse]
}

type Offset = Int where 1 <= it <= 3
const round: List<Port> = [:rowan, :gorse, :harebell, :samphire]

// The model knows nothing of calls or bookings. It only lets a vehicle out if it's at the end of
// its lane that's at the pier.
test "round after round, everyone can drive straight off at their own port" (
  model: Model,
  arrivals: List<List<(Kind, Offset)>>,
) {
  var deck = deck_bound_for(model, round[1..]), queues = List.filled(4, Queue()), next_id = 0
  for call, newcomers in arrivals {
    here = call % 4
    add(
      edit queues[here],
      next_id,
      newcomers.map(((kind, offset)) => (kind, round[(here + offset) % 4])),
    )
    next_id += newcomers.size
    _ = queues[here].load(edit deck, direct)

    var lanes = deck.lanes.map(lane => lane.riders.map(rider => rider.vehicle))
    port = round[(here + 1) % 4]
    is_bow_in = model.ramps == :both_ends and call % 2 == 0
    for i, length in models.lane_lengths(model) {
      expect lanes[i].sum(vehicle => vehicle.kind.meters) <= length
      if is_bow_in { lanes[i].reverse() }
      while lanes[i].last()?.destination == port { _ = lanes[i].pop() }
      if is_bow_in { lanes[i].reverse() }
      expect lanes[i].all(vehicle => vehicle.destination != port)
    }

    deck.add_call(round[here])
    _ = deck.arrive()
    expect parked(deck) == lanes.map(lane => lane.map(vehicle => vehicle.id))
  }
}

// How many cars each lane takes, when a boat has emptied itself of a full load before.
fn cars_taken(model: Model) -> List<Int> {
  var deck = deck_bound_for(model, [:gorse, :rowan]), queue = Queue()
  add(edit queue, 1, [(:truck, :gorse); 12])
  _ = queue.load(edit deck, direct)
  _ = deck.arrive()
  add(edit queue, 13, [(:car, :rowan); 40])
  _ = queue.load(edit deck, Connections())
  parked(deck).map(lane => lane.size)
}

test cars_taken {
  :puffin  => [3, 4, 3]
  :otter   => [5, 5, 5]
  :selkie  => [6, 7, 7, 6]
  :narwhal => [7, 7, 7, 7, 7]
}

// Plays out the next lap for one lane of vehicles, listed from the bow, after the call with this
// number. At each port they can only get out at the end that's at the pier.
fn empties_in_a_lap(take lane: List<Port>, model: Model, call: Int) -> Bool {
  for next in call + 1..call + 4 {
    (port, is_bow_in) = (round[next % 4], model.ramps == :both_ends and next % 2 == 1)
    if is_bow_in { lane.reverse() }
    while lane.last() == port { _ = lane.pop() }
    if is_bow_in { lane.reverse() }
  }

  lane.is_empty()
}

// Loads a boat at each call of its round, and checks each refusal by trying the vehicle in every
// lane. Returns how many were refused as traps.
fn count_fair_refusals(model: Model, arrivals: [List<(Kind, Offset)>]) -> Int {
  var deck = deck_bound_for(model, round[1..]), traps = 0
  for call, newcomers in arrivals {
    var queue = Queue(), free = models.lane_lengths(model).map(length => Int(length))
    add(edit queue, 0, newcomers.map(((kind, offset)) => (kind, round[(call + offset) % 4])))
    aboard = deck.lanes.map(lane => lane.riders.map(rider => rider.vehicle))
    for i, lane in aboard { free[i] -= lane.sum(vehicle => vehicle.kind.meters) }

    for decision in queue.load(edit deck, direct) {
      (meters, port) = (decision.vehicle.kind.meters, decision.vehicle.destination)
      if decision.verdict is :board(lane, _) {
        free[lane] -= meters
        continue
      }

      for i, lane in aboard {
        ports = lane.map(vehicle => vehicle.destination)
        is_bow_in = model.ramps == :both_ends and call % 2 == 1
        with_it = if is_bow_in { [port] + ports } else { ports + [port] }
        expect free[i] < meters or not empties_in_a_lap(with_it, model, call)
      }

      has_room = free.any(length => length >= meters)
      expect decision.verdict
        == if has_room { Verdict.refused(:would_trap) } else { Verdict.refused(:no_room) }
      if has_room { traps += 1 }
    }

    deck.add_call(round[call % 4])
    _ = deck.arrive()
  }

  traps
}

test "a vehicle is only left if every lane is too short, or couldn't be emptied with it in" (
  model: Model,
  arrivals: List<List<(Kind, Offset)>>,
) {
  _ = count_fair_refusals(model, arrivals)
}

// Generated queues are mostly too short to fill a lane, so these are long, and mostly of cars.
test "on a crowded boat too, a vehicle is only left if no lane could take it" {
  var rng = random.new(1)
  kinds: List<Kind> = [:car, :car, :car, :car, :van, :bus]
  arrivals = List.filled_by(
    400,
    _ => List.filled_by(rng.below(30), _ => (kinds[rng.below(6)], Offset(1 + rng.below(3)))),
  )
  expect count_fair_refusals(each(Model.all), arrivals) > 100
}

test "those who come later change nothing for those ahead, not even their lanes" (
  model: Model,
  ahead: List<(Kind, Port)>,
  behind: List<(Kind, Port)>,
) {
  var deck = deck_bound_for(model, round[1..]), queue = Queue()
  add(edit queue, 0, ahead)
  var same_deck = copy deck, longer = copy queue
  add(edit longer, ahead.size, behind)
  expect longer.load(edit same_deck, direct)[..ahead.size] == queue.load(edit deck, direct)
}

const wedding: List<Kind> = [:bus, :car, :car, :car]
const sheep_sale: List<Kind> = [:truck, :truck, :truck]
const funfair: List<Kind> = [:truck, :truck, :camper, :camper, :van]
const road_gang: List<Kind> = [:truck, :truck, :truck, :truck]

// A party's vehicles are numbered from 101.
fn add_party(edit queue: Queue, kinds: [Kind], destination: Port) {
  queue.wave_up(List.filled_by(kinds.size, k => Vehicle {
    id: 101 + k,
    kind: kinds[k],
    destination,
  }))
}

// Parks vehicles for Gorse in each lane, all with the number 0.
fn park(edit deck: Deck, lanes: [List<Kind>]) {
  for lane, kinds in lanes {
    riders = kinds.filter_map(kind => deck.book(Vehicle { id: 0, kind, destination: :gorse }, none))
    deck.take_on(lane, riders)
  }
}

// A full boat calls, so that a party which comes later has to stay behind all who are waiting.
fn leave_all_behind(edit queue: Queue) {
  var full = deck_bound_for(:puffin, Port.all[1..] + [Port.rowan])
  park(edit full, [[:truck, :car], [:truck, :car, :car], [:truck, :car]])
  expect queue.load(edit full, direct).all(it => it.verdict == :refused(:no_room))
}

test "a party is waved past everyone, unless it would pass one who was left behind" {
  var queue = Queue()
  add(edit queue, 1, [(:car, :thrift)])
  add(edit queue, 2, [(:truck, :gorse); 4])
  add(edit queue, 6, [(:car, :thrift)])
  var before_the_boat = copy queue, deck = deck_bound_for(:puffin, [:gorse])
  add_party(edit before_the_boat, sheep_sale, :gorse)
  expect waiting(before_the_boat) == [101, 102, 103, 1, 2, 3, 4, 5, 6]

  _ = queue.load(edit deck, direct)
  add(edit queue, 7, [(:van, :gorse)])
  add_party(edit queue, sheep_sale, each(Port.gorse, Port.yarrow))
  expect waiting(queue) == [1, 5, 101, 102, 103, 6, 7]
  queue.disband()
  expect waiting(queue) == [1, 5, 101, 102, 103, 6, 7]
}

fn verdicts(decisions: [Decision]) -> List<Verdict> { decisions.map(it => it.verdict) }

test "a funfair sails on an Otter that has just 11, 16 and 12 m free" {
  var deck = deck_bound_for(:otter, [:gorse]), queue = Queue()
  park(edit deck, [[:bus], [:car], [:car, :car]])
  add_party(edit queue, funfair, :gorse)
  _ = queue.load(edit deck, direct)
  expect deck.lanes.map(lane => lane.riders.map(rider => rider.vehicle.kind))
    == [[:bus, :truck], [:car, :truck, :van], [:car, :car, :camper, :camper]]
  expect waiting(queue).is_empty()
}

test "with a meter less it's all left, and a lone van passes it, but it's first for the next boat" {
  var deck = deck_bound_for(:otter, [:gorse]), queue = Queue()
  park(edit deck, [[:bus], [:van], [:car, :car]])
  add_party(edit queue, funfair, :gorse)
  add(edit queue, 1, [(:van, :gorse)])
  expect verdicts(queue.load(edit deck, direct))[..5] == List.filled(5, Verdict.refused(:no_room))
  expect waiting(queue) == [101, 102, 103, 104, 105]

  add(edit queue, 2, [(:truck, :gorse); 10])
  var next = deck_bound_for(:otter, [:gorse])
  expect queue.load(edit next, direct)[..5].all(it => it.is_boarding())
  expect waiting(queue).all(id => id < 100)
}

test "a sheep sale is all left if one of its trucks would trap a car that's aboard" {
  var deck = deck_bound_for(:puffin, [:gorse, :harebell, :rowan]), queue = Queue()
  park(edit deck, [[:car]])
  add_party(edit queue, sheep_sale, :harebell)
  expect verdicts(queue.load(edit deck, direct)) == List.filled(3, Verdict.refused(:would_trap))
  expect waiting(queue) == [101, 102, 103]
}

test "if that car is just ahead in the queue, all four sail, and it drives off first" {
  var deck = deck_bound_for(:puffin, [:gorse, :harebell, :rowan]), queue = Queue()
  add(edit queue, 1, [(:car, :gorse)])
  leave_all_behind(edit queue)
  add_party(edit queue, sheep_sale, :harebell)
  _ = queue.load(edit deck, direct)
  expect parked(deck) == [[103, 1], [102], [101]]
  expect deck.arrive().map(ashore => ashore.map(it => it.vehicle.id)) == [[1], [], []]
  expect parked(deck).all(lane => lane.size == 1)
}

test "an empty Selkie takes a road gang, and an empty Otter only takes three once it's disbanded" {
  var selkie = deck_bound_for(:selkie, [:gorse]), otter = deck_bound_for(:otter, [:gorse])
  var queue = Queue()
  add_party(edit queue, road_gang, :gorse)
  var same = copy queue
  expect same.load(edit selkie, direct).all(it => it.is_boarding())
  expect verdicts(queue.load(edit otter, direct)) == List.filled(4, Verdict.refused(:no_room))

  queue.disband()
  _ = queue.load(edit otter, direct)
  expect parked(otter) == [[101], [102], [103]] and waiting(queue) == [104]
}

test "a party stays together as those ahead of it sail, and binds nobody else once it has gone" {
  var queue = Queue()
  add(edit queue, 1, [(:truck, :gorse), (:car, :thrift), (:truck, :gorse)])
  leave_all_behind(edit queue)
  add_party(edit queue, sheep_sale, :gorse)
  add(edit queue, 4, [(:truck, :gorse); 7])
  var left = List<List<Int>>()
  for _ in 0..3 {
    var deck = deck_bound_for(:puffin, [:gorse])
    _ = queue.load(edit deck, direct)
    left.push(waiting(queue))
  }

  expect left == [[2, 101, 102, 103, 5, 6, 7, 8, 9, 10], [2, 5, 6, 7, 8, 9, 10], [2, 8, 9, 10]]
}

test "a party changes boats where anyone would, and ignores a boat that isn't going its way" {
  var deck = deck_bound_for(:puffin, [:gorse]), queue = Queue()
  add_party(edit queue, wedding, :yarrow)
  expect verdicts(queue.load(edit deck, Connections())) == List.filled(4, Verdict.not_this_way)
  _ = queue.load(edit deck, Map.of([Port.yarrow], port => (port, Port.gorse)))
  expect deck.riders().map(rider => rider.port) == List.filled(4, Port.gorse)
}

// Whether some way of giving out the lanes works, where `is_open` says which may be used.
fn has_some_way(kinds: [Kind], free: [Int], is_open: [Bool]) -> Bool {
  for way in 0..free.size.pow(kinds.size) {
    var left: List<Int> = free, is_allowed = true
    for i, kind in kinds {
      lane = way / free.size.pow(i) % free.size
      left[lane] -= kind.meters
      is_allowed = is_allowed and is_open[lane]
    }

    if is_allowed and left.all(meters => meters >= 0) { return true }
  }

  false
}

// The model tries every way to give out the lanes, and plays out the next lap to look for traps.
test "call after call, a party sails just when there's a way, and changes nothing for those ahead" {
  set_time_limit(2m)
  model = each(Model.all)
  var rng = random.new(1), deck = deck_bound_for(model, round[1..]), seen = Set<Text>()
  for call in 0..300 {
    var queue = Queue()
    onward = List.filled_by(3, k => round[(call + 1 + k) % 4])
    add(
      edit queue,
      0,
      List.filled_by(rng.below(9), _ => (Kind.all[rng.below(5)], onward[rng.below(3)])),
    )
    leave_all_behind(edit queue)
    var alone = copy queue, same_deck = copy deck
    ahead = alone.load(edit same_deck, direct)

    (kinds, port) = ([wedding, sheep_sale, funfair, road_gang][rng.below(4)], onward[rng.below(3)])
    free = same_deck.lanes.map(lane => lane.free_meters())
    is_open = deck.lanes.map(lane => {
      ports = lane.riders.map(rider => rider.port)
      is_bow_in = model.ramps == :both_ends and call % 2 == 1
      empties_in_a_lap(if is_bow_in { [port] + ports } else { ports + [port] }, model, call)
    })

    expected = if has_some_way(kinds, free, is_open) {
      "sails"
    } else if has_some_way(kinds, free, free.map(_ => true)) {
      "×"
    } else {
      "−"
    }

    add_party(edit queue, kinds, port)
    decisions = queue.load(edit deck, direct)
    expect decisions[..ahead.size] == ahead
    for verdict in verdicts(decisions[ahead.size..]) {
      expect expected == match verdict {
        :board(_, _) => "sails"
        :refused(:would_trap) => "×"
        :refused(:no_room) => "−"
        :not_this_way => "?"
      }
    }

    seen.add(expected)
    deck.add_call(round[call % 4])
    _ = deck.arrive()
  }

  expect seen.size == 3
}
