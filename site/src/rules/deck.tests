// An empty boat at Rowan, which is going to make these calls.
pub fn deck_bound_for(model: Model, onward: [Port]) -> Deck {
  var deck = Deck.new(model, :rowan)
  for port in onward { deck.add_call(port) }
  deck
}

// Parks a car for each port in the first lane.
fn park(edit deck: Deck, ports: [Port]) {
  for id, port in ports {
    rider = deck.book(Vehicle { id, kind: :car, destination: port }, port) else panic("not booked")
    lane = deck.lanes[0]
    if lane.free_meters() >= 4 and lane.admits(rider, deck.ramp()) { deck.take_on(0, [rider]) }
  }
}

fn ports_of(riders: [Rider]) -> List<Port> { riders.map(rider => rider.port) }

test "a boat with one ramp always has its stern at the pier, and one with two takes turns" {
  var puffin = deck_bound_for(:puffin, [:gorse, :thrift])
  var otter = deck_bound_for(:otter, [:gorse, :thrift])
  var ends = List<(End, End)>()
  for _ in 0..2 {
    _ = puffin.arrive()
    _ = otter.arrive()
    ends.push((puffin.ramp(), otter.ramp()))
  }

  expect ends == [(End.stern, End.bow), (End.stern, End.stern)]
}

test "each rider drives off at their own port" {
  var deck = deck_bound_for(:otter, [:gorse, :thrift, :harebell])
  park(edit deck, [:gorse, :harebell, :thrift])
  expect ports_of(deck.arrive()[0]) == [Port.gorse]
  expect ports_of(deck.arrive()[0]) == [Port.thrift]
  expect ports_of(deck.arrive()[0]) == [Port.harebell]
  expect deck.riders().is_empty()
}

test "a boat can't be booked to a port that it isn't going to" {
  deck = deck_bound_for(:puffin, [:gorse])
  expect deck.book(Vehicle { id: 1, kind: :car, destination: :thrift }, :thrift) is none
}

test "a boat keeps the calls that it has promised, and drops the rest" {
  var deck = deck_bound_for(:puffin, [:gorse, :thrift, :harebell, :yarrow])
  park(edit deck, [:thrift])
  deck.drop_spare_calls()
  expect deck.itinerary == [Port.rowan, Port.gorse, Port.thrift]
}
