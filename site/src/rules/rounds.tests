const west: Round = [:rowan, :gorse, :harebell]
const east: Round = [:harebell, :samphire]
const far_east: Round = [:samphire, :thrift]

expect Round.of([Port.rowan]) is none
expect Round.of([Port.rowan, Port.gorse, Port.rowan]) is none

expect next_port(west, :gorse) == :harebell
expect next_port(west, :harebell) == :rowan
expect next_port(west, :yarrow) == :rowan

test "rides are counted across changes of boat, whichever round was drawn first" {
  for rounds in [[west, east, far_east], [far_east, east, west]] {
    rides = rides_to(:thrift, rounds)
    expect Port.all.map(port => rides.get(port)) == [3, 3, 2, 1, 0, none, none]
  }
}

test "vehicles change where two rounds meet, and don't take a boat the wrong way" {
  rounds = [west, east]
  from_rowan = connections(:rowan, [:gorse, :harebell], rounds)
  expect from_rowan.get(:gorse) == :gorse and from_rowan.get(:samphire) == :harebell
  expect not from_rowan.has(:thrift) and not from_rowan.has(:rowan)
  expect not connections(:harebell, [:rowan, :gorse], rounds).has(:samphire)
}

test "a vehicle that has a way gets there, by any boats that it's offered" (
  drawn: List<Set<Port>>,
  from: Port,
  to: Port,
) {
  rounds = drawn.filter_map(ports => Round.of(Port.all.filter(port => ports.has(port))))
  var here = from
  for _ in Port.all {
    for round in rounds {
      if round.has(here) { here = connections(here, round, rounds).get(to) else here }
    }
  }

  expect (here == to) == has_way(from, to, rounds)
}
