const open: List<Port> = [:rowan, :gorse, :harebell, :samphire, :thrift]

test "the opening offer stands until 06:00 on Day 2, and each one after it for a day" {
  var charters = Charters(1)
  wedding = charters.offer()
  expect wedding == Offer { day: 1, occasion: :wedding, from: :harebell, to: :rowan }
  for date in [Date { day: 1, hour: 6 }, Date { day: 1, hour: 23 }, Date { day: 2, hour: 5.99 }] {
    charters.renew(date, open)
    expect charters.offer() == wedding
  }

  charters.renew(Date { day: 2, hour: 6 }, open)
  second = charters.offer()
  expect second?.day == 2
  for date in [Date { day: 2, hour: 6.01 }, Date { day: 3, hour: 0 }] { charters.renew(date, open) }
  expect charters.offer() == second
}

test "any party may be offered, between any two open piers and no others" {
  var charters = Charters(1), occasions = Set<Occasion>(), trips = Set<(Port, Port)>()
  for day in 2..400 {
    charters.renew(Date { day, hour: 6 }, open)
    offered = charters.offer() else panic("nothing is on offer")
    expect offered.from != offered.to and open.has(offered.from) and open.has(offered.to)
    occasions.add(offered.occasion)
    trips.add((offered.from, offered.to))
  }

  expect (occasions.size, trips.size) == (4, 20)
}

// The world's time at an hour of a day.
pub fn time_at(day: Int, hour: F64) -> F64 { (F64(day - 1) * 24 + hour - 0.5) / 24 * 200 }

// Charters of which one has ended on each of the first days, either kept or missed.
pub fn with_record(were_kept: [Bool]) -> Charters {
  var charters = Charters(1)
  for i, is_kept in were_kept {
    charters.renew(Date { day: i + 1, hour: 6 }, open)
    charters.begin([], time_at(i + 1, 7))
    _ = charters.settle(time_at(i + 1, if is_kept { 18 } else { 20 }))
  }

  charters
}

// The same charters, with this on offer.
pub fn offering(charters: Charters, asked: Offer) -> Charters {
  Charters { ..charters, stage: :offered(asked), last_morning: asked.day }
}

test "the seventh that's kept wins the pennant, whatever is missed, and later ones don't change it" {
  record = [true, false, true, true, true, false, true, true, false, true, true, false]
  expect with_record(record[..9]).pennant_day() is none
  expect with_record(record[..10]).pennant_day() == 10
  all = with_record(record)
  expect (all.kept(), all.missed(), all.pennant_day()) == (8, 4, some(10))
}

test "a charter whose party arrives on the very stroke of twelve hours is kept, and only once" {
  var charters = Charters(1)
  bus = Vehicle { id: 1, kind: :bus, destination: :rowan }
  charters.begin([bus], 50)
  expect charters.settle(150) is none
  charters.note_arrival(bus)
  expect charters.settle(150)?.is_kept == true and charters.settle(150) is none
}
