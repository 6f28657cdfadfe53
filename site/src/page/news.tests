import ../rules/ports { Port }
import ../world/calendar { Date }
import ../world/charters { offering, with_record }

fn season(day: Int, hour: F32, open: Int = 4, fair: Port? = none) -> Season {
  Season { date: Date { day, hour }, open_ports: Port.all[..open], arrived: 0, fair }
}

test "a new pier and a fair are each announced once" {
  var desk = Newsdesk(season(2, 1))
  expect desk.headlines(season(2, 2, open: 5), Tally {})
    == ["Thrift's pier has opened. Draw a round that calls there."]
  expect desk.headlines(season(2, 6, open: 5, fair: :harebell), Tally {})
    == ["It's fair day on Harebell. Everyone will want to go, and then to come home."]
  expect desk.headlines(season(2, 7, open: 5, fair: :harebell), Tally {}).is_empty()
}

test "each day's figures are its own" {
  var desk = Newsdesk(season(1, 23))
  expect desk.headlines(season(2, 0), Tally { arrived: 90, stayed_home: 7 })
    == ["Day 1 is over: 90 arrived, and 7 stayed home."]
  expect desk.headlines(season(3, 0), Tally { arrived: 200, stayed_home: 10 })
    == ["Day 2 is over: 110 arrived, and 3 stayed home. That's your best day yet."]
}

test "each new offer is announced once, even if it's the same as the last" {
  var desk = Newsdesk(season(1, 9))
  expect desk.charter_headlines(Charters(1)).is_empty()
  for day in 2..=3 {
    record = offering(Charters(1), Offer { day, occasion: :road_gang, from: :gorse, to: :rowan })
    expect desk.charter_headlines(record)
      == ["A new charter is on offer: a road gang from Gorse to Rowan, for 200 coins."]
    expect desk.charter_headlines(record).is_empty()
  }
}

test "a charter's outcome is announced once" {
  (is_kept, headline) = each(
    (true, "Charter kept: the wedding from Harebell to Rowan arrived in time, and paid 80 coins."),
    (
      false,
      "Charter missed: time is up for the wedding from Harebell to Rowan, so there's no fee.",
    ),
  )
  var desk = Newsdesk(season(1, 9))
  expect desk.charter_headlines(with_record([is_kept])) == [headline]
  expect desk.charter_headlines(with_record([is_kept])).is_empty()
}

test "the pennant is announced with the seventh charter that's kept, and not again" {
  var desk = Newsdesk(season(1, 9))
  for kept in 1..=8 {
    told = desk.charter_headlines(with_record(List.filled(kept, true)))
    expect told[1..].size == if kept == 7 { 1 } else { 0 }
    if kept == 7 {
      expect told[1] == "You've won the Islands' Pennant! Every boat now flies it."
    }
  }
}
