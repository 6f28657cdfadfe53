const open: List<Port> = [:rowan, :gorse, :harebell, :samphire]

// Who wants to leave an island in an hour of such a time of day.
fn travelers(from: Port, day: Int, hour: F32) -> List<Vehicle> {
  var demand = Demand(1), found = List<Vehicle>()
  season = Season { date: Date { day, hour }, open_ports: open, arrived: 0 }
  for _ in 0..36_000 {
    if demand.traveler(from, season, 0.1) is some(vehicle) { found.push(vehicle) }
  }

  found
}

test "islanders only travel to the other open islands" {
  wanted = travelers(:gorse, 1, 9)
  expect Port.all.filter(port => wanted.any(it => it.destination == port))
    == [Port.rowan, Port.harebell, Port.samphire]
}

test "a fair draws a crowd in the morning, which goes home in the afternoon" {
  expect Date { day: 2, hour: 9 }.fair(open) == :harebell
  morning = travelers(:gorse, 2, 9)
  expect morning.count(it => it.destination == :harebell) > morning.size * 6 / 10
  expect travelers(:harebell, 2, 15).size > travelers(:harebell, 2, 9).size * 2
}

test "fewer travel at night" {
  expect travelers(:gorse, 1, 0).size < travelers(:gorse, 1, 12).size * 6 / 10
}
