const open: List<Port> = [:rowan, :gorse, :harebell, :samphire, :thrift]

test "the opening offer stands until 06:00 on Day 2, and each one after it for a day" {
  var charters = Charters(1)
  wedding = charters.offer()
  expect wedding == Offer { day: 1, party: :wedding, from: :harebell, to: :rowan }
  for date in [Date { day: 1, hour: 6 }, Date { day: 1, hour: 23 }, Date { day: 2, hour: 5.99 }] {
    charters.renew(date, open)
    expect charters.offer() == wedding
  }

  charters.renew(Date { day: 2, hour: 6 }, open)
  second = charters.offer()
  expect second?.day == 2
  for date in [Date { day: 2, hour: 6.01 }, Date { day: 3, hour: 0 }] { charters.renew(date, open) }
  expect charters.offer() == second
}

test "any party may be offered, between any two open piers and no others" {
  var charters = Charters(1), parties = Set<Party>(), trips = Set<(Port, Port)>()
  for day in 2..400 {
    charters.renew(Date { day, hour: 6 }, open)
    offered = charters.offer() else panic("nothing is on offer")
    expect offered.from != offered.to and open.has(offered.from) and open.has(offered.to)
    parties.add(offered.party)
    trips.add((offered.from, offered.to))
  }

  expect (parties.size, trips.size) == (4, 20)
}

// Charters that have this on offer, for the tests of other modules.
pub fn offering(asked: Offer) -> Charters {
  Charters { ..Charters(1), stage: :offered(asked), last_morning: asked.day }
}
