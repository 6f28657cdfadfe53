const open: List<Port> = [:rowan, :gorse, :harebell, :samphire]

// Who wants to leave an island in an hour of such a time of day.
fn travelers(from: Port, hour: F32, fair: Port? = none) -> List<Vehicle> {
  var demand = Demand(1), found = List<Vehicle>()
  season = Season { date: Date { day: 2, hour }, open_ports: open, arrived: 0, fair }
  for _ in 0..36_000 {
    if demand.traveler(from, season, 0.1) is some(vehicle) { found.push(vehicle) }
  }

  found
}

test "islanders only travel to the other open islands" {
  wanted = travelers(:gorse, 9)
  expect Port.all.filter(port => wanted.any(it => it.destination == port))
    == [Port.rowan, Port.harebell, Port.samphire]
}

test "a fair draws a crowd in the morning, which goes home in the afternoon" {
  morning = travelers(:gorse, 9, :harebell)
  expect morning.count(it => it.destination == :harebell) > morning.size * 6 / 10
  expect travelers(:harebell, 15, :harebell).size > travelers(:harebell, 9, :harebell).size * 2
}

test "fewer travel at night" {
  expect travelers(:gorse, 0).size < travelers(:gorse, 12).size * 6 / 10
}
