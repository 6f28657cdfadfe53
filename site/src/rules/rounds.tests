const west: Round = [:rowan, :gorse, :harebell]
const east: Round = [:harebell, :samphire]
const far_east: Round = [:samphire, :thrift]

expect Round.of([Port.rowan]) is none
expect Round.of([Port.rowan, Port.gorse, Port.rowan]) is none

expect next_port(west, :gorse) == :harebell
expect next_port(west, :harebell) == :rowan
expect next_port(west, :yarrow) == :rowan

test "a lap follows the legs that are drawn, from on the round or off it" {
  (round, from) = (each(west, east), each(Port.all))
  lap = lap_after(round, from)
  expect lap.size == round.size
  for i, port in lap {
    expect port == next_port(round, if i == 0 { from } else { lap[i - 1] })
  }
}

test "rides are counted across changes of boat, whichever round was drawn first" {
  for rounds in [[west, east, far_east], [far_east, east, west]] {
    rides = rides_to(:thrift, rounds)
    expect Port.all.map(port => rides.get(port)) == [3, 3, 2, 1, 0, none, none]
  }
}

test "vehicles change where two rounds meet, and don't take a boat the wrong way" {
  rounds = [west, east]
  from_rowan = connections(:rowan, [:gorse, :harebell], rounds)
  expect from_rowan.get(:gorse) == :gorse and from_rowan.get(:samphire) == :harebell
  expect not from_rowan.has(:thrift) and not from_rowan.has(:rowan)
  expect not connections(:harebell, [:rowan, :gorse], rounds).has(:samphire)
}

test "a vehicle that has a way gets there, by any boats that it's offered" (
  drawn: List<Set<Port>>,
  from: Port,
  to: Port,
) {
  rounds = drawn.filter_map(ports => Round.of(Port.all.filter(port => ports.has(port))))
  var here = from
  for _ in Port.all {
    for round in rounds {
      if round.has(here) { here = connections(here, round, rounds).get(to) else here }
    }
  }

  expect (here == to) == has_way(from, to, rounds)
}

test "a chain of six rounds is followed from end to end, whichever was drawn first" {
  chain = List.filled_by(6, k => Round([Port.all[k], Port.all[k + 1]]))
  for rounds in [chain, chain.reversed()] {
    rides = rides_to(:rowan, rounds)
    expect Port.all.map(port => rides.get(port)) == [0, 1, 2, 3, 4, 5, 6]
  }
}

test "with no rounds, nobody has a way" {
  expect not has_way(:rowan, :gorse, []) and connections(:rowan, [:gorse], []).is_empty()
}

test "of two places to change that are as good, a vehicle takes the first that the boat comes to" {
  rounds: List<Round> = [[:rowan, :gorse, :harebell, :samphire], [:samphire, :thrift, :harebell]]
  expect connections(:rowan, [:gorse, :harebell, :samphire], rounds).get(:thrift) == :harebell
  expect connections(:rowan, [:samphire, :harebell, :gorse], rounds).get(:thrift) == :samphire
}

fn changes(from: Port, to: Port, rounds: [Round]) -> List<Port> {
  Port.all.filter(port => might_change_at(port, from, to, rounds))
}

test "someone who needs one boat, or whom no round can take, changes nowhere" {
  expect changes(:rowan, :harebell, [west, east]).is_empty()
  expect changes(:rowan, :thrift, [west, east]).is_empty()
  expect changes(:rowan, :gorse, []).is_empty()
}

test "later changes count, and ports where the boat only calls don't" {
  expect changes(:rowan, :thrift, [west, east, far_east]) == [Port.harebell, Port.samphire]
}

test "each journey by the fewest boats counts, and no longer one does" {
  middle: Round = [:gorse, :harebell, :samphire]
  expect changes(:rowan, :samphire, [west, middle]) == [Port.gorse, Port.harebell]
  expect changes(:rowan, :samphire, [west, middle, [:rowan, :samphire]]).is_empty()
}

// Every journey by the fewest boats, as the ports where it starts, changes and ends.
fn shortest_journeys(from: Port, to: Port, rounds: [Round]) -> List<List<Port>> {
  var journeys: List<List<Port>> = [[from]]
  while not journeys.is_empty() and not journeys.any(journey => journey.has(to)) {
    journeys = journeys.flat_map(journey => {
      here = journey[journey.size - 1]
      Port.all
        .filter(port => not journey.has(port) and rounds.any(it => it.has(here) and it.has(port)))
        .map(port => journey + [port])
    })
  }

  journeys.filter(journey => journey.has(to))
}

// Short rounds make for journeys with several changes.
test "the places to change are those in a plain list of the journeys" (
  drawn: List<(Port, Port, Port?)>,
) {
  rounds = drawn.filter_map(((a, b, c)) => Round.of([some(a), some(b), c].filter_map(it => it)))
  for from in Port.all {
    for to in Port.all {
      journeys = shortest_journeys(from, to, rounds)
      expect changes(from, to, rounds)
        == Port.all.filter(port => port != from and port != to and journeys.any(it => it.has(port)))
    }
  }
}
